test "each part may be as wide as its field, and no wider" {
  expect read("0:0") == :standard(0, 0)
  expect read("65535:65535") == :standard(65535, 65535)
  expect read("4294967295:0:4294967295") == :large(4294967295, 0, 4294967295)
  expect read(each("65536:1", "1:65536", "4294967296:1:1", "1:4294967296:1", "1:1:4294967296"))
    is none
  expect read("18446744073709551617:1") is none
}

test "a text that wouldn't be written back the same is refused" {
  expect read(each("01:1", "1:00", "1:1:01", "+1:1", "1:-0", " 1:1", "1:1 ", "1_0:1", "١:١"))
    is none
}

test "a community has two parts or three" {
  expect read(each("", "1", ":", "1:", ":1", "1::1", "1:1:", "1:1:1:1")) is none
}

test "a community is read back from its text" (community: Community) {
  expect read(community.text()) == community
}
