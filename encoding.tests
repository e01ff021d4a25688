test "a record is its fields in order of name, with a length before each name and value" {
  fields = [Field { name: "mount", value: absent() }, Field { name: "host", value: text("db1") }]
  expected = concat([
    "r",
    u64(4).be_bytes(),
    "host",
    u64(4).be_bytes(),
    "tdb1",
    u64(5).be_bytes(),
    "mount",
    u64(1).be_bytes(),
    "-",
  ])

  expect record(fields).bytes == expected
}

test "a letter can't move from a name to its value" {
  expect record([Field { name: "at", value: text("x") }])
    != record([Field { name: "a", value: text("tx") }])
}

test "a value can't pose as a second field" {
  second = Field { name: "b", value: text("2") }
  posing = Field { name: "a", value: tagged(:text, concat(["1", join_fields([second])])) }
  expect record([posing]) != record([Field { name: "a", value: text("1") }, second])
}

expect absent() != present(text(""))
expect absent() != present(absent())
