// The bytes that stand for a value when it's hashed.
//
// A value is one tag byte and then its contents. Whatever holds several pieces writes each after
// its length, so no piece can run into the next. Changing any of this changes every team's
// fingerprints.

const quiet_nan_bits: u64 = 0x7ff8_0000_0000_0000

// Keeps values of different sorts apart, such as the number 1 and the text "1".
table Tag   | byte: u8 {
  text      | 't'
  number    | 'n'
  float     | 'f'
  boolean   | 'b'
  duration  | 'd'
  moment    | 'm'
  monotonic | 'o'
  absent    | '-'
  present   | '+'
  record    | 'r'
  variant   | 'v'
  list      | 'l'
  set       | 's'
  map       | 'k'
}

// Only this module can make one, so every value has a tag and well-formed contents.
pub type Encoded { pub readonly bytes: List<u8> }

Encoded is Ordered

// Returns what follows the tag, which for a text is its UTF-8.
pub fn Encoded.contents(self) -> [u8] { @bytes[1..] }

pub data Field { name: Text, value: Encoded }

Field is Ordered

pub fn text(value: Str) -> Encoded { tagged(:text, value) }

// An integer is written in decimal, so that widening a field's type keeps its fingerprints.
pub fn integer(value: i128) -> Encoded { tagged(:number, "{value}") }

// Trailing zeros are dropped, so that 1.50 is 1.5, and 2.00 is the integer 2.
pub fn decimal<D: Decimal>(value: D) -> Encoded {
  tagged(:number, value.text().without_trailing_zeros())
}

// The two zeros are one value, and so are all NaNs, whose bits differ between processors.
pub fn float(value: F64) -> Encoded {
  bits = if value.is_nan() { quiet_nan_bits } else if value == 0.0 { 0 } else { value.bits() }
  tagged(:float, bits.be_bytes())
}

pub fn boolean(value: Bool) -> Encoded {
  tagged(:boolean, if value { "1" } else { "0" })
}

pub fn duration(value: Duration) -> Encoded { tagged(:duration, "{value.micros()}") }

pub fn moment(value: Moment) -> Encoded { tagged(:moment, "{value.micros()}") }

pub fn monotonic(value: MonotonicTime) -> Encoded {
  tagged(:monotonic, "{(value - MonotonicTime.distant_past()).micros()}")
}

pub fn absent() -> Encoded { tagged(:absent, []) }

pub fn present(value: Encoded) -> Encoded { tagged(:present, value.bytes) }

pub fn record(fields: [Field]) -> Encoded { tagged(:record, join_fields(fields.sorted())) }

// A case goes by its name and not its position, so that a variant's cases can be reordered too.
pub fn variant(case: Str, values: [Field]) -> Encoded {
  tagged(:variant, join_fields([Field { name: case, value: record(values) }]))
}

pub fn list(items: [Encoded]) -> Encoded { tagged(:list, join_items(items)) }

pub fn set(items: [Encoded]) -> Encoded { tagged(:set, join_items(items.sorted())) }

// Each entry is a list of its key and its value.
pub fn map(entries: [Encoded]) -> Encoded { tagged(:map, join_items(entries.sorted())) }

// Returns the whole message that's hashed for an alert.
pub fn alert(kind: Str, fields: Encoded) -> List<u8> {
  var bytes = List<u8>()
  put_with_length(edit bytes, kind)
  bytes.extend(fields.bytes)
  bytes
}

fn tagged(tag: Tag, contents: [u8]) -> Encoded { Encoded { bytes: concat([[tag.byte], contents]) } }

fn join_fields(fields: [Field]) -> List<u8> {
  claim result == joined_fields(fields)

  var bytes = List<u8>()
  for field in fields {
    put_with_length(edit bytes, field.name)
    put_with_length(edit bytes, field.value.bytes)
  }

  bytes
}

fn join_items(items: [Encoded]) -> List<u8> {
  claim result == joined_items(items)

  var bytes = List<u8>()
  for item in items { put_with_length(edit bytes, item.bytes) }
  bytes
}

fn put_with_length(edit bytes: List<u8>, piece: [u8]) {
  claim bytes == old bytes + with_length(piece)

  bytes.put_be64(u64(piece.size))
  bytes.extend(piece)
}

// The rest is for proofs. Its laws are about the functions above, for any arguments. Those in
// proved.stet add that a type's values get to the right one of them, with nothing lost.

// First, the lemmas that the laws use. One that ends in "known" says that joined bytes split only
// one way.

spec fn with_length(piece: [u8]) -> [u8] { big_endian_bytes(piece.size, 8) + piece }

spec fn joined_fields(fields: [Field]) -> [u8] {
  fields.flat_map(field => with_length(field.name) + with_length(field.value.bytes))
}

spec fn joined_items(items: [Encoded]) -> [u8] { items.flat_map(item => with_length(item.bytes)) }

proof fn first_piece_is_known(a: [u8], after_a: [u8], b: [u8], after_b: [u8]) {
  require a.size < 1 << 64, b.size < 1 << 64
  require with_length(a) + after_a == with_length(b) + after_b
  claim a == b and after_a == after_b
}

proof fn fields_are_known(a: [Field], b: [Field]) {
  require joined_fields(a) == joined_fields(b)
  claim a == b

  if a.size > 0 and b.size > 0 {
    after_a = joined_fields(a[1..])
    after_b = joined_fields(b[1..])
    first_piece_is_known(
      a[0].name,
      with_length(a[0].value.bytes) + after_a,
      b[0].name,
      with_length(b[0].value.bytes) + after_b,
    )
    first_piece_is_known(a[0].value.bytes, after_a, b[0].value.bytes, after_b)
    fields_are_known(a[1..], b[1..])
  }
}

proof fn items_are_known(a: [Encoded], b: [Encoded]) {
  require joined_items(a) == joined_items(b)
  claim a == b

  if a.size > 0 and b.size > 0 {
    first_piece_is_known(a[0].bytes, joined_items(a[1..]), b[0].bytes, joined_items(b[1..]))
    items_are_known(a[1..], b[1..])
  }
}

// Laws of alerts and records.

// With `same_bytes_mean_same_fields`, this says that different alerts have different bytes. It also
// covers one that gives its own `encoded`.
pub proof fn same_bytes_mean_same_kind(kind_a: Str, a: Encoded, kind_b: Str, b: Encoded) {
  require alert(kind_a, a) == alert(kind_b, b)
  claim kind_a == kind_b and a == b
}

pub proof fn field_order_is_ignored(a: [Field], b: [Field]) {
  require is_permutation(a, b)
  claim record(a) == record(b)

  permutation_sorted(a.sorted(), b.sorted(), (x, y) => x < y)
}

pub proof fn same_bytes_mean_same_fields(a: [Field], b: [Field]) {
  require record(a) == record(b)
  claim is_permutation(a, b)

  fields_are_known(a.sorted(), b.sorted())
}

// Laws of optionals, variants and collections.

pub proof fn absent_is_not_present(value: Encoded) { claim absent() != present(value) }

pub proof fn same_bytes_mean_same_present_value(a: Encoded, b: Encoded) {
  require present(a) == present(b)
  claim a == b
}

pub proof fn same_bytes_mean_same_case(case_a: Str, a: [Field], case_b: Str, b: [Field]) {
  require variant(case_a, a) == variant(case_b, b)
  claim case_a == case_b and is_permutation(a, b)

  same_bytes_mean_same_fields(a, b)
}

pub proof fn same_bytes_mean_same_list(a: [Encoded], b: [Encoded]) {
  require list(a) == list(b)
  claim a == b

  items_are_known(a, b)
}

pub proof fn only_order_is_ignored_in_sets_and_maps(a: [Encoded], b: [Encoded]) {
  claim (set(a) == set(b)) == is_permutation(a, b)
  claim (map(a) == map(b)) == is_permutation(a, b)

  if is_permutation(a, b) { permutation_sorted(a.sorted(), b.sorted(), (x, y) => x < y) }
  if joined_items(a.sorted()) == joined_items(b.sorted()) {
    items_are_known(a.sorted(), b.sorted())
  }
}

// Laws of simple values.

pub proof fn only_equal_texts_have_the_same_bytes(a: Str, b: Str) {
  claim (text(a) == text(b)) == (a == b)
}

pub proof fn true_is_not_false() { claim boolean(true) != boolean(false) }

pub proof fn only_equal_integers_have_the_same_bytes(a: i128, b: i128) {
  claim (integer(a) == integer(b)) == (a == b)
}

pub proof fn only_equal_floats_have_the_same_bytes(a: F64, b: F64) {
  claim (float(a) == float(b)) == (a == b or (a.is_nan() and b.is_nan()))
}

pub proof fn only_equal_durations_have_the_same_bytes(a: Duration, b: Duration) {
  claim (duration(a) == duration(b)) == (a == b)
}

pub proof fn only_equal_moments_have_the_same_bytes(a: Moment, b: Moment) {
  claim (moment(a) == moment(b)) == (a == b)
}

pub proof fn only_equal_monotonic_times_have_the_same_bytes(a: MonotonicTime, b: MonotonicTime) {
  claim (monotonic(a) == monotonic(b)) == (a == b)
}

// Values of different sorts never have the same bytes.
pub proof fn each_sort_begins_with_its_own_tag(
  words: Str,
  whole: i128,
  real: F64,
  flag: Bool,
  times: (Duration, Moment, MonotonicTime),
  value: Encoded,
  fields: [Field],
  items: [Encoded],
) {
  spec tags = [
    text(words).bytes[0],
    integer(whole).bytes[0],
    float(real).bytes[0],
    boolean(flag).bytes[0],
    duration(times.0).bytes[0],
    moment(times.1).bytes[0],
    monotonic(times.2).bytes[0],
    absent().bytes[0],
    present(value).bytes[0],
    record(fields).bytes[0],
    variant(words, fields).bytes[0],
    list(items).bytes[0],
    set(items).bytes[0],
    map(items).bytes[0],
  ]

  claim tags == "tnfbdmo-+rvlsk".bytes
  claim every i in 0..tags.size {
    every j in 0..i { tags[i] != tags[j] }
  }
}
