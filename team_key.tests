const hex_key = "000102030405060708090a0b0c0d0e0f"

test "a key's hash gives the example in the SipHash paper" {
  message = List.filled_by(15, i => u8(i))
  expect TeamKey.from_hex(hex_key).hash(message) == 0xa129_ca61_49be_45e5
}

test "any key reads back from hex, in either case and with whitespace around it" (bytes: [u8; 16]) {
  hex = codec.hex(bytes)
  expect TeamKey.from_hex(hex) == TeamKey.from_bytes(bytes)
  expect TeamKey.from_hex(" {hex.upper_ascii()}\n") == TeamKey.from_bytes(bytes)
}

test "a key that's short, long or not hex is refused" {
  text: Text =
    each("", hex_key[..30], hex_key[..31], "{hex_key}00", "{hex_key[..31]}g", "0x{hex_key[..30]}")
  expect TeamKey.from_hex(text) fails InvalidKey {}
}
