// Each row of the format in README.md, byte for byte. The expected bytes are built from that table,
// and share no code with the package. If a test here has to change, so do users' fingerprints.
// Heaps and SortedSets are in item_order.tests, and types that hide a field in hidden.tests.
import addr
import fingerprint { Fingerprinted }
import idmap
import net
import system
import time
import uuid
import ./helpers { bytes_of, deque_of, holding, holding_case, piece, pieces, sorted_map_of, texts }

// Each of these would be changed by trimming, folding case, normalizing, escaping or cutting short.
pub const awkward_texts: List<Text> = [
  "",
  " a ",
  "a  b",
  "\ta\r\n",
  "aB",
  "É",
  "e\u{301}",
  "a\0b",
  `"\`,
  "🔥",
  "x".repeat(70_000),
]

test "a Text or a Str is its UTF-8" (text: Text) {
  expect bytes_of(text) == holding("t{text}") and bytes_of<Str>(text) == holding("t{text}")
}

test "nothing in a Text or a Str is tidied" {
  text = each(awkward_texts)
  expect bytes_of<Text>(text) == holding("t{text}") and bytes_of<Str>(text) == holding("t{text}")
}

test "a Char is its UTF-8" {
  c: Char = each(' ', 'a', 'A', '\0', 'É', '🔥')
  expect bytes_of(c) == holding("t{c}")
}

test "a Url, a Path and a Host are their text, with nothing tidied" {
  expect bytes_of<Url>("https://Example.com:8443/Up/?b=1&a=%20#Top")
    == holding("thttps://Example.com:8443/Up/?b=1&a=%20#Top")
  expect bytes_of<Url>("https://example.com/up/") == holding("thttps://example.com/up/")
  expect bytes_of<net.Host>("DB1.example.com") == holding("tDB1.example.com")
  expect bytes_of<system.Path>("/Var/log/") == holding("t/Var/log/")
  name = "my disk "
  expect bytes_of<system.Path>("/mnt/{name}") == holding("t/mnt/my disk ")
}

test "an unsigned integer is its digits" (a: u8, b: u16, c: u32, d: u64) {
  expect bytes_of(a) == holding("n{a}") and bytes_of(b) == holding("n{b}")
  expect bytes_of(c) == holding("n{c}") and bytes_of(d) == holding("n{d}")
}

test "a signed integer is its sign and digits" (a: i8, b: i16, c: i32, d: Int, e: i128) {
  expect bytes_of(a) == holding("n{a}") and bytes_of(b) == holding("n{b}")
  expect bytes_of(c) == holding("n{c}") and bytes_of(d) == holding("n{d}")
  expect bytes_of(e) == holding("n{e}")
}

expect bytes_of(u64.max_value()) == holding("n18446744073709551615")
expect bytes_of(Int.min_value()) == holding("n-9223372036854775808")
expect bytes_of(i128(u64.max_value()) * -10) == holding("n-184467440737095516150")

type Whole = Decimal(0)
type Usd = Decimal(2)
type Fine = Decimal(9)

test "a Decimal is its digits, with no trailing zeros after a point" {
  expect bytes_of<Usd>(-1234.5) == holding("n-1234.5") and bytes_of<Usd>(-0.05) == holding("n-0.05")
  expect bytes_of<Usd>(100) == holding("n100") and bytes_of<Whole>(100) == holding("n100")
  expect bytes_of<Usd>(0) == holding("n0") and bytes_of<Fine>(1.5) == holding("n1.5")
  expect bytes_of<Fine>(123456789.000000001) == holding("n123456789.000000001")
}

fn float(bits: u64) -> List<u8> { holding(concat(["f", bits.be_bytes()])) }

test "a float is the bits of an F64" (wide: F64, narrow: F32) {
  if wide < 0.0 or wide > 0.0 { expect bytes_of(wide) == float(wide.bits()) }
  expect bytes_of(narrow) == bytes_of(F64(narrow))
}

test "the smallest floats and the infinities keep their bits" {
  bits: u64 = each(1, 0x8000_0000_0000_0001, 0x7ff0_0000_0000_0000, 0xfff0_0000_0000_0000)
  expect bytes_of(F64.from_bits(bits)) == float(bits)
}

expect bytes_of(0.0) == float(0) and bytes_of(-0.0) == float(0)
expect bytes_of(1.0) == float(0x3ff0_0000_0000_0000)
expect bytes_of(1.0 + F64.epsilon()) == float(0x3ff0_0000_0000_0001)
expect bytes_of(F32(-0.1)) == float(0xbfb9_9999_a000_0000)

test "every NaN has the same bits" {
  bits: u64 =
    each(0x7ff8_0000_0000_0000, 0x7ff0_0000_0000_0001, 0xfff8_0000_0000_0001, 0xffff_ffff_ffff_ffff)
  expect bytes_of(F64.from_bits(bits)) == float(0x7ff8_0000_0000_0000)
}

expect bytes_of(true) == holding("b1") and bytes_of(false) == holding("b0")

// The number of microseconds that a time on either clock can be from that clock's zero.
const time_limit = 1 << 59

type Micros = Int where -time_limit <= it <= time_limit

test "a time is its microseconds" (micros: Micros) {
  expect bytes_of(1us * micros) == holding("d{micros}")
  expect bytes_of(Moment.epoch() + 1us * micros) == holding("m{micros}")
  elapsed = micros + time_limit
  expect bytes_of(MonotonicTime.distant_past() + 1us * elapsed) == holding("o{elapsed}")
}

expect bytes_of(-25h) == holding("d-90000000000")
expect bytes_of(Moment.from_seconds(1_800_000_000) + 1us) == holding("m1800000000000001")
expect bytes_of(Moment.epoch() - 1us) == holding("m-1")

expect bytes_of<Text?>(none) == holding("-") and bytes_of<Text?>("") == holding("+t")
expect bytes_of<(Int?)?>(some(none)) == holding("+-")

test "a list, a slice and a Deque are their items in order" (items: List<u8>) {
  expected = holding(texts("l", items.map(item => "n{item}")))
  expect bytes_of(items) == expected and bytes_of<[u8]>(items) == expected
  expect bytes_of(deque_of(items)) == expected
}

test "a list's items aren't sorted, and repeated ones are kept" {
  items: [u8; 4] = [3, 1, 1, 2]
  expected = holding(texts("l", ["n3", "n1", "n1", "n2"]))
  expect bytes_of(items) == expected and bytes_of<[u8]>(items) == expected
  expect bytes_of(items.list()) == expected and bytes_of(deque_of(items)) == expected
}

const long = 1100

test "a long collection has all of its items" {
  var array: [u8; long] = [0; long]
  for i in 0..long { array[i] = u8(i % 251) }
  expected = holding(texts("l", array.map(item => "n{item}")))
  expect bytes_of(array) == expected and bytes_of<[u8]>(array) == expected
  expect bytes_of(array.list()) == expected and bytes_of(deque_of(array)) == expected

  numbers = List.filled_by(long, i => i)
  expect bytes_of(Set.of(numbers)) == holding(texts("s", numbers.map(n => "n{n}").sorted()))
  entries = numbers.map(n => texts("l", ["n{n}", "b1"]))
  expect bytes_of(Map.of(numbers, n => (n, true))) == holding(pieces("k", entries.sorted()))
}

// Sorting is by bytes, so 10 is before 9. A Map's entry begins with its key's length.
expect bytes_of(Set.of([9, 10, -1])) == holding(texts("s", ["n-1", "n10", "n9"]))

expect bytes_of(Map<Text, Int>.of_pairs([("aa", 1), ("c", 3), ("b", 2)])) == holding(pieces("k", [
  texts("l", ["tb", "n2"]),
  texts("l", ["tc", "n3"]),
  texts("l", ["taa", "n1"]),
]))

test "a SortedMap is a Map" {
  ports = sorted_map_of(Map<Int, Bool>.of_pairs([(80, true)]))
  expect bytes_of(ports) == holding(pieces("k", [texts("l", ["n80", "b1"])]))
}

data Disk { size: Int, mount_point: Text, mount: Text, owner: Text?, used: F64 }

Disk is Fingerprinted {
  kind = " Disk é "
  used as :volatile
}

test "an alert is its kind, and then its fields in order of name" {
  disk = Disk { size: 5, mount_point: "b", mount: "c", owner: none, used: 0.5 }
  fields = texts("r", ["mount", "tc", "mount_point", "tb", "owner", "-", "size", "n5"])
  expect fingerprint.hashed_bytes(disk) == piece(" Disk é ") + fields

  // Inside another alert, its kind is left out.
  expect bytes_of(disk) == holding(fields)
}

test "a tuple's parts are called by their positions, which are sorted as text" {
  expect bytes_of(("b", "a")) == holding(texts("r", ["0", "tb", "1", "ta"]))
  names: List<Text> = ["0", "1", "10", "2", "3", "4", "5", "6", "7", "8", "9"]
  expect bytes_of((0, 1, 2, 3, 4, 5, 6, 7, 8, 9, 10))
    == holding(texts("r", names.flat_map(name => [name, "n{name}"])))
}

type Cause = unknown | timed_out(Text, Int) | killed(signal: u8, by_user: Text)

test "a variant is its case's name, and a record of what it holds" {
  expect bytes_of(Cause.unknown) == holding_case("unknown", [])
  expect bytes_of(Cause.timed_out("dns", 5)) == holding_case("timed_out", ["0", "tdns", "1", "n5"])
  expect bytes_of(Cause.killed(9, "ann"))
    == holding_case("killed", ["by_user", "tann", "signal", "n9"])
}

// These would also notice if a new version of std renamed the types' fields or cases.
test "a type with public fields is those, even if it has a text form" {
  expect bytes_of(time.Date { year: 2027, month: 1, day: 7 })
    == holding(texts("r", ["day", "n7", "month", "n1", "year", "n2027"]))
  expect bytes_of(uuid.Uuid { high: 1, low: 2 }) == holding(texts("r", ["high", "n1", "low", "n2"]))
  expect bytes_of(addr.Addr.v4(1)) == holding_case("v4", ["0", "n1"])
  expect bytes_of(addr.Addr.v6(1, 2)) == holding_case("v6", ["0", "n1", "1", "n2"])
}

fn holding_id_map(entries: [(Int, Int, Text)]) -> List<u8> {
  pairs = entries.map(((slot, reuses, value)) => {
    pieces("r", ["0", texts("r", ["0", "n{slot}", "1", "n{reuses}"]), "1", "t{value}".bytes])
  })

  holding(pieces("r", ["0", pieces("l", pairs), "1", "l"]))
}

test "an IdMap is its ids and values in order of id, and an empty list" {
  var map = idmap.IdMap<Text>.new()
  ids = List.filled_by(12, i => map.add("{20 - i}"))
  entries = List.filled_by(12, i => (i, 0, "{20 - i}"))
  expect bytes_of(map) == holding_id_map(entries)

  _ = map.remove(ids[0])
  expect bytes_of(map) == holding_id_map(entries[1..])
  _ = map.add("new")
  expect bytes_of(map) == holding_id_map(entries[1..] + [(0, 1, "new")])
}
