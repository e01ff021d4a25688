// Every field that isn't volatile is hashed, however it's declared.
import fingerprint { Fingerprinted }
import ./helpers { bytes_of, holding, piece, texts }
import ./other_team { Backup }

test "private fields count if their type lends them" (job: u8, target: u8, attempt: Int) {
  expect fingerprint.hashed_bytes(Backup.new(job, target, attempt))
    == piece("backup") + texts("r", ["job", "n{job}", "target", "n{target}"])
}

test "the private fields of a record inside an alert count if it lends them" (
  job: u8,
  target: u8,
  attempt: Int,
) {
  expect bytes_of(Backup.new(job, target, attempt))
    == holding(texts("r", ["job", "n{job}", "target", "n{target}"]))
}

data Unusual {
  // A comment isn't part of a field.
  with_default: Int = 0,
  _unused: Bool,
  nothing: List<Int>,
  a_name_that_is_longer_than_sixty_four_bytes_and_ends_in_the_number_1: Text,
}

test "a field counts even if it's empty or has its default, and goes by its whole name" {
  value = Unusual {
    _unused: false,
    nothing: [],
    a_name_that_is_longer_than_sixty_four_bytes_and_ends_in_the_number_1: "",
  }

  long_name = "a_name_that_is_longer_than_sixty_four_bytes_and_ends_in_the_number_1"
  expect bytes_of(value)
    == holding(texts("r", ["_unused", "b0", long_name, "t", "nothing", "l", "with_default", "n0"]))
}

data Wide {
  f01: Int = 1,
  f02: Int = 2,
  f03: Int = 3,
  f04: Int = 4,
  f05: Int = 5,
  f06: Int = 6,
  f07: Int = 7,
  f08: Int = 8,
  f09: Int = 9,
  f10: Int = 10,
  f11: Int = 11,
  f12: Int = 12,
  f13: Int = 13,
  f14: Int = 14,
  f15: Int = 15,
  f16: Int = 16,
  f17: Int = 17,
  f18: Int = 18,
  f19: Int = 19,
  f20: Int = 20,
  f21: Int = 21,
  f22: Int = 22,
  f23: Int = 23,
  f24: Int = 24,
  f25: Int = 25,
  f26: Int = 26,
  f27: Int = 27,
  f28: Int = 28,
  f29: Int = 29,
  f30: Int = 30,
  f31: Int = 31,
  f32: Int = 32,
  f33: Int = 33,
  f34: Int = 34,
  f35: Int = 35,
  f36: Int = 36,
  f37: Int = 37,
  f38: Int = 38,
  f39: Int = 39,
  f40: Int = 40,
}

Wide is Fingerprinted { f01 as :volatile, f35 as :volatile }

test "a wide record has all of its fields, apart from the volatile ones" {
  kept = List.filled_by(40, i => i + 1).filter(n => n != 1 and n != 35)
  expect bytes_of(Wide {}) == holding(texts("r", kept.flat_map(n => ["f{n.zero_pad(2)}", "n{n}"])))
}

type Readings = taken(
  u8,
  u8,
  u8,
  u8,
  u8,
  u8,
  u8,
  u8,
  u8,
  u8,
  u8,
  u8,
  u8,
  u8,
  u8,
  u8,
  u8,
  u8,
  u8,
  u8,
)

test "a wide case has all of its values" {
  readings = Readings.taken(0, 1, 2, 3, 4, 5, 6, 7, 8, 9, 10, 11, 12, 13, 14, 15, 16, 17, 18, 19)
  positions = List.filled_by(20, i => "{i}").sorted()
  values = texts("r", positions.flat_map(position => [position, "n{position}"]))
  expect bytes_of(readings) == holding(concat(["v", piece("taken"), piece(values)]))
}
