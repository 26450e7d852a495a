import ./samples { community_of, pattern_of }

fn matches(pattern_text: Str, text: Str) -> Bool {
  pattern_of(pattern_text).matches(community_of(text))
}

test "a range includes both of its ends, in either half" {
  expect matches("10-20:100-199", each("10:100", "20:199", "15:150"))
  expect not matches("10-20:100-199", each("9:100", "21:100", "10:99", "10:200"))
  expect matches("1:2:3-4", each("1:2:3", "1:2:4"))
  expect not matches("1:2:3-4", each("1:2:2", "1:2:5", "0:2:3", "1:3:3"))
}

test "a wildcard matches all of its part, but only in its own kind of community" {
  expect matches("*:*", each("0:0", "65535:65535")) and not matches("*:*", "1:1:1")
  expect matches("*:*:*", "4294967295:4294967295:4294967295") and not matches("*:*:*", "1:1")
}

test "coverage counts the values that a pattern matches" {
  expect pattern_of("1:1").coverage() == 1 and pattern_of("1:1:1").coverage() == 1
  expect pattern_of("1-3:10-19").coverage() == 30
  expect pattern_of("1:*").coverage() == 65_536 and pattern_of("1:1:*").coverage() == 1 << 32
  expect pattern_of("*:*:*").coverage() == i128(1) << 96
}

test "patterns overlap only if a value matches both" {
  expect pattern_of("1:*").overlaps(pattern_of("*:1"))
    and pattern_of("1:1-5").overlaps(pattern_of("1:5-9"))
  expect not pattern_of("1:1-5").overlaps(pattern_of(each("1:6-9", "2:1-5", "1:1-5:*")))
}

test "a malformed, backward or too wide pattern is refused" {
  expect Pattern.read(each("", "*", "1:", "1:2:3:4", "1:1*", "1:*-5", "1:-5", "1:5-", "1:1-2-3"))
    is none
  expect Pattern.read(each("1:9-5", "65536:*", "1:0-65536", "1:1:0-4294967296", "01:1")) is none
}

test "a pattern is written in its shortest form" {
  expect "{pattern_of("5-5:0-65535")}" == "5:*"
  expect "{pattern_of("0-65535:0-4294967295:1-2")}" == "0-65535:*:1-2"
}

test "a pattern is read back from its text" (written: Pattern) {
  expect Pattern.read("{written}") == written
}
