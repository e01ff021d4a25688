#!/bin/sh
# Private and secret fields, in a program that has added the package. The fingerprints were worked
# out by a separate program, from the format in README.md.
. test/helpers.sh

# Private fields count if they're lent.
expect_output 277bd5df856460df <<'END'
pub type Backup { job: Int }
Backup is Fingerprinted { may read }
fn main() { show(fingerprint.of(Backup { job: 1 }, key)) }
END

# A grouping reaches them, and keeps the default kind.
expect_output 277bd5df856460df <<'END'
pub type Backup { job: Int, attempt: Int }
Backup is Fingerprinted { may read }
fn main() { show(Grouping<Backup>.read("ignore attempt").of(Backup { job: 1, attempt: 2 }, key)) }
END

# A type whose fields can't be read mustn't be hashed as if it had none.
expect_refusal 'write `may read`' <<'END'
pub type Backup { job: Int }
Backup is Fingerprinted { kind = "backup" }
fn main() { show(fingerprint.of(Backup { job: 1 }, key)) }
END

expect_refusal 'the part `backup` is a `Backup`' <<'END'
pub type Backup { job: Int }
data Failed { backup: Backup }
fn main() { show(fingerprint.of(Failed { backup: Backup { job: 1 } }, key)) }
END

# Prints a program whose alert holds a record with both a private field and a secret one.
denied_login() {
  cat <<'END'
pub type Login { pub user: Text, port: Int, token: secret u64 }
data Denied { login: Login }
Denied is Fingerprinted { kind = "denied" }
fn main() { show(fingerprint.of(Denied { login: Login { user: "ann", port: 22, token: 1 } }, key)) }
END
}

# The same, where that record has a stand-in, and a line for this package.
denied_login_with_stand_in() {
  in_braces=$1
  denied_login
  cat <<END
pub Login is StandIn {
  fn stand_in(self) -> Text { @user }
  fn from_stand_in(take _user: Text) -> Login? { none }
}

Login is Fingerprinted { $in_braces }
END
}

# It's hashed as its stand-in until its line both lends the one field and skips the other. With no
# stand-in, the build stops.
denied_login_with_stand_in '' | expect_output 32fe32c3fcc60688
denied_login_with_stand_in 'may read' | expect_output 32fe32c3fcc60688
denied_login_with_stand_in 'may read; skip token' | expect_output 88211d0ea32f87e5
denied_login | expect_refusal 'the part `login` is a `Login`'
