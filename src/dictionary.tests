import ./pattern { Span }
import ./samples { community_of, entries_of, entry_of }

fn dictionary_of(patterns: [Str]) -> Dictionary { Dictionary(entries_of(patterns)) }

fn winner(patterns: [Str], text: Str) -> Str? {
  patterns[try dictionary_of(patterns).find(community_of(text))]
}

test "the pattern that covers the fewest values wins, wherever it's listed" {
  var patterns: List<Str> = ["1:*", "1:100-199", "1:150", "1-3:160", "1:1:*"]
  if each(false, true) { patterns.reverse() }
  expect winner(patterns, "1:150") == "1:150"
  expect winner(patterns, "1:160") == "1-3:160"
  expect winner(patterns, "1:199") == "1:100-199"
  expect winner(patterns, "1:200") == "1:*"
  expect winner(patterns, "1:1:150") == "1:1:*"
  expect winner(patterns, "2:150") is none and winner([], "1:1") is none
}

test "coverage that's too large for 64 bits is compared exactly" {
  expect winner(["*:*:*", "*:*:1-4294967295"], "1:1:1") == "*:*:1-4294967295"
}

test "overlapping patterns that cover equally many values are refused" {
  expect dictionary_of(["1:1", "1:1-1"]) fails Tie { earlier: 0, later: 1 }
  expect dictionary_of(["2:2", "1:*", "3:3", "*:1"]) fails Tie { earlier: 1, later: 3 }
  expect dictionary_of(["1-2:1-3:7", "2:3:2-7"]) fails Tie { earlier: 0, later: 1 }
}

test "a tie is refused even if a narrower pattern would win wherever they overlap" {
  expect dictionary_of(["1:5", "1:1-5", "1:5-9"]) fails Tie { earlier: 1, later: 2 }
}

test "equal patterns that only touch, or are of different kinds, are accepted" {
  expect dictionary_of(["1:0-9", "1:10-19", "2:0-9", "1:0-9:0"]).entries.size == 4
}

// The model lists each pattern's values one by one, so its numbers are kept small.
type Small = u8 where it <= 3
data Ends { low: Small, high: Small } where low <= high
data SmallPattern { first: Ends, second: Ends, third: Ends? }

fn Ends.span(self) -> Span { Span { low: @low, high: @high } }

fn SmallPattern.pattern(self) -> Pattern {
  Pattern { first: @first.span(), second: @second.span(), third: @third.map(ends => ends.span()) }
}

fn SmallPattern.values(self) -> List<Community> {
  var values = List<Community>()
  for first in @first.low..=@first.high {
    for second in @second.low..=@second.high {
      match @third {
        none => values.push(:standard(first, second))
        some(ends) => for third in ends.low..=ends.high {
          values.push(:large(first, second, third))
        }
      }
    }
  }

  values
}

test "refusals and winners agree with a model that counts values" (patterns: List<SmallPattern>) {
  var entries = List<Entry>(), sets = List<List<Community>>()
  for small in patterns {
    (values, added) = (small.values(), entry_of(small.pattern()))
    if sets.any(set => set.size == values.size and set.any(value => values.has(value))) {
      expect Dictionary(entries + [added]) fails Tie { .. }
    } else {
      entries.push(added)
      sets.push(values)
    }
  }

  dictionary = Dictionary(entries)
  whole = Ends { low: 0, high: 3 }
  for third in [none, some(whole)] {
    for value in (SmallPattern { first: whole, second: whole, third }).values() {
      smallest = sets.filter(set => set.has(value)).min_by(set => set.size)
      expect dictionary.find(value).map(at => sets[at]) == smallest
    }
  }
}
