// Which values of a field count as the same. These compare values with each other, and so don't
// rely on the format. What format.tests shows byte for byte isn't repeated with fixed examples
// here.
import addr
import fingerprint { Fingerprinted }
import net
import system
import time
import uuid
import ./helpers { bytes_of }

test "two integers have the same bytes only if they're equal" (a: i128, b: i128) {
  expect (bytes_of(a) == bytes_of(b)) == (a == b)
}

test "two floats have the same bytes only if they're equal, or both NaN" (a: F64, b: F64) {
  expect (bytes_of(a) == bytes_of(b)) == (a == b or (a.is_nan() and b.is_nan()))
}

test "values of different sorts differ, however alike they look" {
  ones = [
    bytes_of(1),
    bytes_of(1.0),
    bytes_of("1"),
    bytes_of(true),
    bytes_of(1us),
    bytes_of(Moment.epoch() + 1us),
    bytes_of<Int?>(1),
  ]

  expect Set.of(ones).size == ones.size
}

expect bytes_of<Int?>(none) != bytes_of<Int?>(0)

test "two lists of lists have the same bytes only if they're equal" (
  a: List<List<u8>>,
  b: List<List<u8>>,
) {
  expect (bytes_of(a) == bytes_of(b)) == (a == b)
}

expect bytes_of(["ab", "c"]) != bytes_of(["a", "bc"])
expect bytes_of<List<Text>>([]) != bytes_of<List<Text>>([""])

test "two Sets have the same bytes only if they have the same items" (a: List<u8>, b: List<u8>) {
  expect bytes_of(Set.of(a)) == bytes_of(Set.of(a.reversed()))
  expect (bytes_of(Set.of(a)) == bytes_of(Set.of(b))) == (Set.of(a) == Set.of(b))
}

test "two Maps have the same bytes only if they have the same entries" (
  a: Map<Text, u8>,
  b: Map<Text, u8>,
) {
  reversed = Map.of(a.entry_list().reversed(), entry => (entry.key, entry.value))
  expect bytes_of(a) == bytes_of(reversed)
  expect (bytes_of(a) == bytes_of(b)) == (a == b)
}

test "a Map's values stay with their keys" {
  labels = Map<Text, Text>.of_pairs([("env", "prod"), ("team", "db")])
  swapped = Map<Text, Text>.of_pairs([("env", "db"), ("team", "prod")])
  inverted = Map<Text, Text>.of_pairs([("prod", "env"), ("db", "team")])
  expect bytes_of(labels) != bytes_of(swapped) and bytes_of(labels) != bytes_of(inverted)
}

test "an absent collection differs from an empty one" {
  expect bytes_of<List<Int>?>(none) != bytes_of<List<Int>?>(List())
  expect bytes_of<Set<Int>?>(none) != bytes_of<Set<Int>?>(Set())
  expect bytes_of<Map<Int, Int>?>(none) != bytes_of<Map<Int, Int>?>(Map())
}

type Cause = unknown | refused | exited(u8) | killed(u8) | timed_out(Text, Text)
type ReorderedCause = killed(u8) | exited(u8) | refused | unknown

test "two variants have the same bytes only if they're equal" (a: Cause, b: Cause) {
  expect (bytes_of(a) == bytes_of(b)) == (a == b)
}

expect bytes_of(Cause.exited(9)) != bytes_of(Cause.killed(9))
expect bytes_of(Cause.timed_out("a", "b")) != bytes_of(Cause.timed_out("b", "a"))

test "the order of a variant's cases doesn't matter" {
  expect bytes_of(Cause.unknown) == bytes_of(ReorderedCause.unknown)
  expect bytes_of(Cause.exited(1)) == bytes_of(ReorderedCause.exited(1))
}

test "each level of an optional counts" {
  levels: List<(Text?)?> = [none, some(none), some(some(""))]
  expect Set.of(levels.map(level => bytes_of(level))).size == 3
}

type Percent = Int where 0 <= it <= 100
type HostName = distinct Text
data Borrower { value: read List<Int> }

Borrower is Fingerprinted { kind = "holder" }

test "a wrapped or borrowed value is the same as the value" {
  expect bytes_of<Percent>(5) == bytes_of(5)
  expect bytes_of(HostName("db1")) == bytes_of("db1")
  expect bytes_of(Box.of(5)) == bytes_of(5) and bytes_of(Frozen.of(5)) == bytes_of(5)
  list: List<Int> = [1, 2]
  expect fingerprint.hashed_bytes(Borrower { value: list }) == bytes_of(list)
}

type Check = named(Text) | all_of(List<Check>) | negated(Check)

test "two trees have the same bytes only if they're equal" (a: Check, b: Check) {
  expect (bytes_of(a) == bytes_of(b)) == (a == b)
}

type Usd = Decimal(2)

test "two Decimals have the same bytes only if they're equal" (a: Usd, b: Usd) {
  expect (bytes_of(a) == bytes_of(b)) == (a == b)
}

test "invalid Paths, Hosts and Urls are hashed alike, whatever they were made from" {
  (a, b): (Text, Text) = ("a/../b", "c/../d")
  expect bytes_of<system.Path>("/mnt/{a}") == bytes_of<system.Path>("/mnt/{b}")
  expect bytes_of<net.Host>("{a}.example.com") == bytes_of<net.Host>("{b}.example.com")
  expect bytes_of<Url>("https://example.com/{a}") == bytes_of<Url>("https://example.com/{b}")
}

pub type Login { user: Text, source: Text }

pub Login is Fingerprinted {
  fn encoded(self) -> fingerprint.Encoded { Fingerprinted.encoded((@user.lower_ascii(), @source)) }
}

test "a type can choose the value that stands for it" {
  expect bytes_of(Login { user: "Ann", source: "vpn" }) == bytes_of(("ann", "vpn"))
}

test "two UUIDs have the same bytes only if they're equal" (a: uuid.Uuid, b: uuid.Uuid) {
  expect (bytes_of(a) == bytes_of(b)) == (a == b)
}

test "two IP addresses have the same bytes only if they're equal" (a: addr.Addr, b: addr.Addr) {
  expect (bytes_of(a) == bytes_of(b)) == (a == b)
}

test "two dates have the same bytes only if they're equal" (a: time.Date, b: time.Date) {
  expect (bytes_of(a) == bytes_of(b)) == (a == b)
}
