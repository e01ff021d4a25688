// What several files' tests share.
import fingerprint { Fingerprinted, Grouping, InvalidGrouping, TeamKey }
import idmap
import sorted

// Every fingerprint that a test gives in hex is under this key.
pub const key = TeamKey.from_hex("000102030405060708090a0b0c0d0e0f")

data OneField<T> { value: T }

OneField<T: Fingerprinted> is Fingerprinted { kind = "holder" }

// Returns the bytes that are hashed for an alert whose one field holds the value.
pub fn bytes_of<T: Fingerprinted>(take value: T) -> List<u8> {
  fingerprint.hashed_bytes(OneField { value })
}

// The same, under a grouping. Its paths begin with `value`.
pub fn bytes_under<T: Fingerprinted>(rules: Str, take value: T) -> List<u8> {
  Grouping<OneField<T>>.read(rules).hashed_bytes(OneField { value })
}

// Returns why a grouping for such an alert is refused, or none if it's read.
pub fn problem_with<T: Fingerprinted>(rules: Str) -> fingerprint.Problem? {
  mistake_in<OneField<T>>(rules).map(mistake => mistake.problem)
}

// Returns the line at which a grouping is refused, or none if it's read.
pub fn bad_line<Alert: Fingerprinted + record of Fingerprinted>(rules: Str) -> Int? {
  mistake_in<Alert>(rules).map(mistake => mistake.line)
}

// Returns the message that a grouping is refused with.
pub fn refusal<Alert: Fingerprinted + record of Fingerprinted>(rules: Str) -> Text {
  mistake = mistake_in<Alert>(rules) else panic("it should have been refused")
  "{mistake}"
}

fn mistake_in<Alert: Fingerprinted + record of Fingerprinted>(rules: Str) -> InvalidGrouping? {
  _ = Grouping<Alert>.read(rules) catch e { return e }
  none
}

pub fn deque_of<T: Copy>(items: [T]) -> Deque<T> {
  var deque = Deque<T>()
  for item in reverse items { deque.push_front(item) }
  deque
}

pub fn id_map_of<T: Copy>(items: [T]) -> idmap.IdMap<T> {
  var map = idmap.IdMap<T>.new()
  for item in items { _ = map.add(item) }
  map
}

pub fn sorted_map_of<K: Key + Ordered + Copy, V: Copy>(map: Map<K, V>) -> sorted.SortedMap<K, V> {
  var result = sorted.SortedMap<K, V>.new()
  for name, value in map { _ = result.put(name, value) }
  result
}

// The rest build expected bytes from the format in README.md, without the package's code.

pub fn piece(bytes: [u8]) -> List<u8> { concat([u64(bytes.size).be_bytes(), bytes]) }

pub fn pieces(tag: Str, parts: [List<u8>]) -> List<u8> {
  concat([tag, parts.flat_map(part => piece(part))])
}

pub fn texts(tag: Str, parts: [Text]) -> List<u8> {
  pieces(tag, parts.map(part => copy part.bytes))
}

// Returns the bytes of the alert that `bytes_of` makes, if its field is written as given.
pub fn holding(value: [u8]) -> List<u8> {
  concat([piece("holder"), "r", piece("value"), piece(value)])
}

// The same, if its field is a variant's case. `values` has each part's name and then its bytes.
pub fn holding_case(case: Str, values: [Text]) -> List<u8> {
  holding(concat(["v", piece(case), piece(texts("r", values))]))
}
