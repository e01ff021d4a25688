test "a former name is one or more ASCII letters, digits or underscores" {
  allowed = "abcdefghijklmnopqrstuvwxyzABCDEFGHIJKLMNOPQRSTUVWXYZ0123456789_"
  expect is_valid_former_name(allowed) and not is_valid_former_name("")
  for byte in 0..256 {
    c = Char(u8(byte))
    for name in ["{c}", "a{c}", "{c}a"] {
      expect is_valid_former_name(name) == allowed.chars.has(c)
    }
  }
}
