// Patterns, each of which stands for a set of communities.
import ./community { Community, read_part }

const max_half = 0xffff
const max_large_part = 0xffff_ffff

// The numbers from `low` through `high`.
pub data Span { low: u32, high: u32 } where low <= high

fn Span.has(self, number: Int) -> Bool { @low <= number <= @high }

fn Span.overlaps(self, other: Span) -> Bool { @low <= other.high and other.low <= @high }

fn Span.size(self) -> i128 { i128(@high) - i128(@low) + 1 }

// A span for each part of a community. One with a `third` matches only large communities, and one
// without matches only standard ones.
pub data Pattern { first: Span, second: Span, third: Span? }
  where third is not none or (first.high <= max_half and second.high <= max_half)

pub fn Pattern.matches(self, community: Community) -> Bool {
  match community {
    :standard(first, second) => @third is none and @first.has(first) and @second.has(second)
    :large(first, second, third) => {
      @third is some(span) and @first.has(first) and @second.has(second) and span.has(third)
    }
  }
}

// How many communities the pattern matches, which can be as many as 2^96.
pub fn Pattern.coverage(self) -> i128 {
  claim never panics
  claim result
    == numbers_in(@first) * numbers_in(@second)
      * (if @third is some(span) { numbers_in(span) } else { 1 })

  @first.size() * @second.size() * (@third.map(span => span.size()) else 1)
}

spec fn numbers_in(span: Span) -> Int { range_list(span.low, span.high + 1).size }

pub fn Pattern.overlaps(self, other: Pattern) -> Bool {
  claim result == any community: Community { @matches(community) and other.matches(community) }

  spec lowest = lowest_shared(self, other)
  does_overlap = @first.overlaps(other.first)
    and @second.overlaps(other.second)
    and match (@third, other.third) {
      (some(mine), some(theirs)) => mine.overlaps(theirs)
      (none, none) => true
      else => false
    }

  prove if does_overlap { @matches(lowest) and other.matches(lowest) }
  does_overlap
}

// A community that both patterns match, if there's any.
spec fn lowest_shared(a: Pattern, b: Pattern) -> Community {
  (first, second) = (max(a.first.low, b.first.low), max(a.second.low, b.second.low))
  if a.third is some(mine) and b.third is some(theirs) {
    :large(first, second, max(mine.low, theirs.low))
  } else {
    :standard(u16.wrap(first), u16.wrap(second))
  }
}

// A pattern is written like a community, but each part may also be a range, as in "100-199", or
// "*". It's saved as that text too.
pub Pattern is Shown {
  fn text(self) -> Text {
    match @third {
      none => "{@first.text(max_half)}:{@second.text(max_half)}"
      some(third) => {
        "{@first.text(max_large_part)}:{@second.text(max_large_part)}:{third.text(max_large_part)}"
      }
    }
  }
}

pub Pattern is FromText {
  fn read(text: Str) -> Pattern? {
    match text.split(':').list() {
      [first, second] => Pattern {
        first: try read_span(first, max_half),
        second: try read_span(second, max_half),
        third: none,
      }
      [first, second, third] => Pattern {
        first: try read_span(first, max_large_part),
        second: try read_span(second, max_large_part),
        third: try read_span(third, max_large_part),
      }
      else => none
    }
  }
}

fn Span.text(self, widest: u32) -> Text {
  if @low == @high {
    "{@low}"
  } else if @low == 0 and @high == widest {
    "*"
  } else {
    "{@low}-{@high}"
  }
}

fn read_span(text: Str, widest: u32) -> Span? {
  if text == "*" { return Span { low: 0, high: widest } }
  (from, through) = text.cut('-')
  (low, high) = (try read_part(from), try read_part(through else from))
  if low <= high <= widest { Span { low, high } } else { none }
}
