import fingerprint { Fingerprinted, Grouping }

data Holder<T> { value: T }

Holder<T: Fingerprinted> is Fingerprinted { kind = "holder" }

// Returns the bytes that are hashed for an alert whose one field holds the value.
pub fn bytes_of<T: Fingerprinted>(take value: T) -> List<u8> {
  fingerprint.hashed_bytes(Holder { value })
}

// The same, under a grouping. Its paths begin with `value`.
pub fn bytes_under<T: Fingerprinted>(rules: Str, take value: T) -> List<u8> {
  Grouping<Holder<T>>.read(rules).hashed_bytes(Holder { value })
}

// Returns why a grouping for such an alert is refused, or none if it's read.
pub fn problem_with<T: Fingerprinted>(rules: Str) -> fingerprint.Problem? {
  _ = Grouping<Holder<T>>.read(rules) catch e { return e.problem }
  none
}

pub fn deque_of<T: Copy>(items: [T]) -> Deque<T> {
  var deque = Deque<T>()
  for item in reverse items { deque.push_front(item) }
  deque
}

// The rest build expected bytes from the format in README.md, without the package's code.

pub fn piece(bytes: [u8]) -> List<u8> { concat([u64(bytes.size).be_bytes(), bytes]) }

pub fn pieces(tag: Str, parts: [List<u8>]) -> List<u8> {
  concat([tag, parts.flat_map(part => piece(part))])
}

pub fn texts(tag: Str, parts: [Text]) -> List<u8> {
  pieces(tag, parts.map(part => copy part.bytes))
}

// Returns the bytes of the alert that `bytes_of` makes, if its field is written as given.
pub fn holding(value: [u8]) -> List<u8> {
  concat([piece("holder"), "r", piece("value"), piece(value)])
}
