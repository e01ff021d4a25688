#!/bin/sh
# README.md's advice on generic alerts, as it's worded there, keeps wrappers and arguments apart.
. test/helpers.sh

advice=$(grep -o '`Alert<T: Fingerprinted> is [^`]*`' "$package/README.md")

# Prints a generic alert's declaration, with the line that README.md advises.
advised_wrapper() {
  type_name=$1 word=$2
  echo "data $type_name<T> { alert: T }"
  echo "$advice" | sed "s/\`//g; s/Alert</$type_name</; s/\"alert/\"$word/"
}

# Reads an alert from each line, and prints it in each wrapper.
wrap_each() {
  while read -r alert; do
    echo "Firing { alert: $alert }"
    echo "Resolved { alert: $alert }"
  done
}

# These all have the same fields.
innermost() {
  printf '%s\n' 'DiskFull {}' 'HostDown {}' 'NoKind {}' 'Box.of(DiskFull {})' 'Box.of(HostDown {})'
}

stacks_of_up_to_three() {
  innermost | wrap_each
  innermost | wrap_each | wrap_each
  innermost | wrap_each | wrap_each | wrap_each
}

expect_output '70 alerts in 70 groups' <<END
$(advised_wrapper Firing firing)
$(advised_wrapper Resolved resolved)

data DiskFull { host: Text = "db1" }
data HostDown { host: Text = "db1" }
data NoKind { host: Text = "db1" }
DiskFull is Fingerprinted { kind = "disk_full" }
HostDown is Fingerprinted { kind = "host_down" }

fn main() {
  alerts = [
$(stacks_of_up_to_three | sed 's/.*/    fingerprint.hashed_bytes(&),/')
  ]

  Console.print("{alerts.size} alerts in {Set.of(alerts).size} groups")
}
END
