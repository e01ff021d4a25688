// Which values of a field count as the same.
import fingerprint { Fingerprinted }

data Holder<T> { value: T }

Holder<T: Fingerprinted> is Fingerprinted { kind = "holder" }

fn bytes_of<T: Fingerprinted>(take value: T) -> List<u8> {
  fingerprint.hashed_bytes(Holder { value })
}

test "two integers have the same bytes only if they're equal" (a: i128, b: i128) {
  expect (bytes_of(a) == bytes_of(b)) == (a == b)
}

test "an integer's width doesn't matter" (small: u8, signed: i8) {
  expect [bytes_of(small), bytes_of(u16(small)), bytes_of(u32(small)), bytes_of(u64(small))].all(
    bytes => bytes == bytes_of(Int(small))
  )
  expect [
    bytes_of(signed),
    bytes_of(i16(signed)),
    bytes_of(i32(signed)),
    bytes_of(i128(signed)),
  ].all(bytes => bytes == bytes_of(Int(signed)))
}

expect bytes_of(u64.max_value()) != bytes_of(-1)

test "two floats have the same bytes only if they're equal, or both NaN" (a: F64, b: F64) {
  expect (bytes_of(a) == bytes_of(b)) == (a == b or (a.is_nan() and b.is_nan()))
}

expect bytes_of(0.0) == bytes_of(-0.0)

expect bytes_of(F64.from_bits(0x7ff8_0000_0000_0000))
  == bytes_of(F64.from_bits(0xfff8_0000_0000_0001))

expect bytes_of(1.0) != bytes_of(1.0 + F64.epsilon())
expect bytes_of(F32(1.5)) == bytes_of(1.5)

test "times differ by a microsecond" {
  expect bytes_of(1s) == bytes_of(1000ms) and bytes_of(1s) != bytes_of(1s + 1us)
  expect bytes_of(Moment.epoch()) != bytes_of(Moment.epoch() + 1us)
}

test "text is the same whether it's owned, borrowed or a Char" {
  expect bytes_of<Text>("é") == bytes_of<Str>("é") and bytes_of<Text>("é") == bytes_of<Char>('é')
}

test "values of different sorts differ, however alike they look" {
  ones = [
    bytes_of(1),
    bytes_of(1.0),
    bytes_of("1"),
    bytes_of(true),
    bytes_of(1us),
    bytes_of(Moment.epoch() + 1us),
    bytes_of<Int?>(1),
  ]

  expect Set.of(ones).size == ones.size
}

expect bytes_of(true) != bytes_of(false)
expect bytes_of<Int?>(none) != bytes_of<Int?>(0)
