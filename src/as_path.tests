import random

fn hops(printed: Str) -> List<Int>? { read(printed)?.hops }

test "brackets only separate, and a repeated number counts at its first place" {
  expect hops("AS3356, (65001 65002) 1.10 \{64501,3356} 65535 ?")
    == [3356, 65001, 65002, 65546, 64501, 65535]
  expect hops("(1, 2) [[3, 4]] <5>") == [1, 2, 3, 4, 5]
  expect hops("65546 7 as1.10 0.7") == [65546, 7]
}

test "a number may be any that fits its width" {
  expect hops("0 4294967295") == [0, 4_294_967_295]
  expect hops("0.0 65535.65535 1.0") == [0, 4_294_967_295, 65_536]
}

test "an origin code alone is a path with no hops, and no words are no path" {
  expect hops(each("i", "I", "e", "E", "?", " (i), ")) == []
  expect hops(each("", " ", "[], ()", "\u{feff}\n")) is none
}

test "any other word is refused, wherever it is" {
  words = "foo 4294967296 99999999999999999999 03356 00 AS03356 +1 -1 1:2 : 1.65536 65536.1 01.1 "
    + "1.01 1. .1 1.2.3 1.AS2 AS ASAS1 ASN1 ASi 3356i 3356? ie IGP Path: \u{ff11}"
  for word in words.words() {
    for printed in ["{word}", "1 {word}", "{word} 1 i", "{word} bar"] {
      expect read(printed) fails :bad_word(word)
    }
  }
}

test "an origin code has to be last" {
  expect read("3356 i 174") fails :bad_word("i")
  expect read("3356 E ?") fails :bad_word("E")
}

test "a path may have 100 hops, however often each is written" {
  numbers = List.filled_by(100, at => at + 1)
  printed = numbers.map(number => "{number} ".repeat(3)).join("")
  expect hops("{printed}1 i") == numbers
  expect read("{printed}101") fails :too_many_hops
  expect read("{printed}101 foo") fails :bad_word("foo")
}

test "a character parts a path's words if and only if it parts a list's values" {
  for code in u32(0)..=0xffff {
    between = Char.of(code) else continue
    found = hops("1.2{between}3.4") catch _ { none }
    expect (found == [65_538, 196_612]) == (paste.read("1:2{between}3:4").size == 2)
  }
}

test "a path is read back from any mix of notations" (numbers: List<u32>, seed: u64) {
  var rng = random.new(seed), printed = "", expected = List<Int>()
  (prefixes, gaps) = (["", "AS", "as", "As", "aS"], [" ", ", ", " \{", "} ", ") (", "\u{a0}", "|"])
  for number in numbers.first_items(100) {
    if not expected.has(number) { expected.push(number) }
    for _ in 0..=rng.below(3) {
      digits = if rng.below(2) == 0 { "{number}" } else { "{number >> 16}.{number & 0xffff}" }
      printed.add("{prefixes[rng.below(prefixes.size)]}{digits}{gaps[rng.below(gaps.size)]}")
    }
  }

  expect hops("{printed}i") == expected
  if not numbers.is_empty() { expect hops(printed) == expected }
}
