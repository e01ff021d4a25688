// Records with public fields that the package can't tell from a type that hides its fields, and how
// README.md says to make those count. The fingerprints were given by the owner.
import fingerprint { Fingerprinted, Grouping }
import ./helpers { key }

// Stands for another library's trait.
trait Searchable reads {}

every record of Shown is Searchable {}

data Target { host: Text = "db1", port: Int }
data LinedTarget { host: Text = "db1", port: Int }
data Down<T> { target: T }

Target is Shown, FromText {
  fn text(self) -> Text { @host }
  fn read(host: Str) -> Target? { Target { host, port: 443 } }
}

LinedTarget is Shown, FromText {
  fn text(self) -> Text { @host }
  fn read(host: Str) -> LinedTarget? { LinedTarget { host, port: 443 } }
}

Target is Searchable { skip host }
LinedTarget is Searchable { skip host }
LinedTarget is Fingerprinted {}
Down<T: Fingerprinted> is Fingerprinted { kind = "down" }

test "a record that skips a field for another trait is hashed as its text" {
  expect fingerprint.of(Down { target: Target { port: each(80, 443) } }, key) == 0x03f3bf7af1128db1
}

test "a line for this package makes all of its fields count" {
  alerts = [80, 443].map(port => Down { target: LinedTarget { port } })
  expect alerts.map(alert => fingerprint.of(alert, key)) == [0x6de0130c6702daea, 0xf0f34d3720ed4ec0]
  grouping = Grouping<Down<LinedTarget>>.read("ignore target.port")
  expect alerts.all(alert => grouping.of(alert, key) == 0x81a08798af68c73c)
}

data Login { user: Text = "ann", port: Int, token: secret u64 }
data LinedLogin { user: Text = "ann", port: Int, token: secret u64 }
data Denied<T> { login: T }

Login is StandIn {
  fn stand_in(self) -> Text { @user }
  fn from_stand_in(take _user: Text) -> Login? { none }
}

LinedLogin is StandIn {
  fn stand_in(self) -> Text { @user }
  fn from_stand_in(take _user: Text) -> LinedLogin? { none }
}

LinedLogin is Fingerprinted { skip token }
Denied<T: Fingerprinted> is Fingerprinted { kind = "denied" }

test "a record with a secret field is hashed as its stand-in" {
  login = Login { port: each(22, 2222), token: 1 }
  expect fingerprint.of(Denied { login }, key) == 0x32fe32c3fcc60688
}

test "skipping the secret makes its other fields count" (token: u64) {
  expect [22, 2222].map(port => fingerprint.of(Denied { login: LinedLogin { port, token } }, key))
    == [0x88211d0ea32f87e5, 0x38bf25da38de44aa]
}
