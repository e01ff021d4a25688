// Types that hide a field from the package, and how README.md says to make their fields count. The
// fingerprints were given by the owner.
import fingerprint { Fingerprinted, Grouping }
import ./format { awkward_texts }
import ./helpers { bytes_of, holding, key }

// A private field.

pub type Ticket { number: Int }

pub Ticket is Shown, FromText {
  fn text(self) -> Text { "OPS-{@number}" }
  fn read(text: Str) -> Ticket? {
    Ticket { number: try (try text.strip_prefix("OPS-")).to_int() }
  }
}

test "a type that hides its fields goes by its text" {
  expect bytes_of(Ticket { number: 12 }) == bytes_of("OPS-12")
}

pub type LentTicket { number: Int }
data Numbered { number: Int }

pub LentTicket is Fingerprinted { may read }

pub LentTicket is Shown, FromText {
  fn text(self) -> Text { "OPS-{@number}" }
  fn read(_text: Str) -> LentTicket? { none }
}

test "a type that lends its private fields goes by those, and not by its text" {
  expect bytes_of(LentTicket { number: 12 }) == bytes_of(Numbered { number: 12 })
}

pub type Tag { name: Text }

pub Tag is Shown, FromText {
  fn text(self) -> Text { @name }
  fn read(text: Str) -> Tag? { Tag { name: text } }
}

pub Tag is StandIn {
  fn stand_in(self) -> (Text, Int) { (@name, 0) }
  fn from_stand_in(take value: (Text, Int)) -> Tag? { Tag { name: value.0 } }
}

test "a type that hides its fields is its text, even if it has a stand-in too" {
  name = each(awkward_texts)
  expect bytes_of(Tag { name }) == holding("t{name}")
}

// A field that's skipped for another trait.

// Stands for another library's trait.
trait Searchable reads {}

every record of Shown is Searchable {}

data Target { host: Text = "db1", port: Int }
data LinedTarget { host: Text = "db1", port: Int }
data Down<T> { target: T }

Target is Shown, FromText {
  fn text(self) -> Text { @host }
  fn read(host: Str) -> Target? { Target { host, port: 443 } }
}

LinedTarget is Shown, FromText {
  fn text(self) -> Text { @host }
  fn read(host: Str) -> LinedTarget? { LinedTarget { host, port: 443 } }
}

Target is Searchable { skip host }
LinedTarget is Searchable { skip host }
LinedTarget is Fingerprinted {}
Down<T: Fingerprinted> is Fingerprinted { kind = "down" }

test "a record that skips a field for another trait is hashed as its text" {
  expect fingerprint.of(Down { target: Target { port: each(80, 443) } }, key) == 0x03f3bf7af1128db1
}

test "a line for this package makes a field count though another trait skips it" {
  alerts = [80, 443].map(port => Down { target: LinedTarget { port } })
  expect alerts.map(alert => fingerprint.of(alert, key)) == [0x6de0130c6702daea, 0xf0f34d3720ed4ec0]
  grouping = Grouping<Down<LinedTarget>>.read("ignore target.port")
  expect alerts.all(alert => grouping.of(alert, key) == 0x81a08798af68c73c)
}

// A secret field.

data Login { user: Text = "ann", port: Int, token: secret u64 }
data LinedLogin { user: Text = "ann", port: Int, token: secret u64 }
data Denied<T> { login: T }

Login is StandIn {
  fn stand_in(self) -> Text { @user }
  fn from_stand_in(take _user: Text) -> Login? { none }
}

LinedLogin is StandIn {
  fn stand_in(self) -> Text { @user }
  fn from_stand_in(take _user: Text) -> LinedLogin? { none }
}

LinedLogin is Fingerprinted { skip token }
Denied<T: Fingerprinted> is Fingerprinted { kind = "denied" }

test "a record with a secret field is hashed as its stand-in" {
  login = Login { port: each(22, 2222), token: 1 }
  expect fingerprint.of(Denied { login }, key) == 0x32fe32c3fcc60688
}

test "skipping a record's secret field makes its other fields count" (token: u64) {
  expect [22, 2222].map(port => fingerprint.of(Denied { login: LinedLogin { port, token } }, key))
    == [0x88211d0ea32f87e5, 0x38bf25da38de44aa]
}
