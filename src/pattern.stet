// Patterns, each of which stands for a set of communities.
import ./community { Community, read_part }

const max_half = 0xffff
const max_large_part = 0xffff_ffff

// The numbers from `low` through `high`.
pub data Span { low: u32, high: u32 } where low <= high

fn Span.has(self, number: Int) -> Bool {
  claim result == numbers_in(self).has(number)

  prove if @low <= number <= @high { numbers_in(self)[number - @low] == number }
  @low <= number <= @high
}

fn Span.overlaps(self, other: Span) -> Bool { @low <= other.high and other.low <= @high }

fn Span.size(self) -> i128 { i128(@high) - i128(@low) + 1 }

// A span for each part of a community. One with a `third` matches only large communities, and one
// without matches only standard ones.
pub data Pattern { first: Span, second: Span, third: Span? }
  where third is not none or (first.high <= max_half and second.high <= max_half)

pub fn Pattern.matches(self, community: Community) -> Bool {
  // It matches just the values that `coverage` counts.
  claim result == match (community, @third) {
    (:standard(a, b), none) => numbers_in(@first).has(a) and numbers_in(@second).has(b)
    (:large(a, b, c), some(third)) => {
      numbers_in(@first).has(a) and numbers_in(@second).has(b) and numbers_in(third).has(c)
    }
    else => false
  }

  match community {
    :standard(first, second) => @third is none and @first.has(first) and @second.has(second)
    :large(first, second, third) => {
      @third is some(span) and @first.has(first) and @second.has(second) and span.has(third)
    }
  }
}

// How many communities the pattern matches, which can be as many as 2^96.
pub fn Pattern.coverage(self) -> i128 {
  claim never panics
  claim result
    == numbers_in(@first).size * numbers_in(@second).size
      * (if @third is some(span) { numbers_in(span).size } else { 1 })

  @first.size() * @second.size() * (@third.map(span => span.size()) else 1)
}

spec fn numbers_in(span: Span) -> [Int] { range_list(span.low, span.high + 1) }

pub fn Pattern.overlaps(self, other: Pattern) -> Bool {
  claim result == any community: Community { @matches(community) and other.matches(community) }

  spec lowest = lowest_shared(self, other)
  does_overlap = @first.overlaps(other.first)
    and @second.overlaps(other.second)
    and match (@third, other.third) {
      (some(mine), some(theirs)) => mine.overlaps(theirs)
      (none, none) => true
      else => false
    }

  prove if does_overlap { @matches(lowest) and other.matches(lowest) }
  does_overlap
}

// A community that both patterns match, if there's any.
spec fn lowest_shared(a: Pattern, b: Pattern) -> Community {
  (first, second) = (max(a.first.low, b.first.low), max(a.second.low, b.second.low))
  if a.third is some(mine) and b.third is some(theirs) {
    :large(first, second, max(mine.low, theirs.low))
  } else {
    :standard(u16.wrap(first), u16.wrap(second))
  }
}

// A pattern is written like a community, but each part may also be a range, as in "100-199", or
// "*". It's saved as that text too.
pub Pattern is Shown {
  fn text(self) -> Text {
    match @third {
      none => "{@first.text(max_half)}:{@second.text(max_half)}"
      some(third) => {
        "{@first.text(max_large_part)}:{@second.text(max_large_part)}:{third.text(max_large_part)}"
      }
    }
  }
}

pub Pattern is FromText {
  fn read(text: Str) -> Pattern? {
    claim if result is some(pattern) { spells(text, pattern) }
    claim every pattern: Pattern {
      if spells(text, pattern) { result == pattern }
    }

    match text.split(':').list() {
      [first, second] => Pattern {
        first: try read_span(first, max_half),
        second: try read_span(second, max_half),
        third: none,
      }
      [first, second, third] => Pattern {
        first: try read_span(first, max_large_part),
        second: try read_span(second, max_large_part),
        third: try read_span(third, max_large_part),
      }
      else => none
    }
  }
}

// Whether the text is a way to write the pattern. The widths are RFC 1997's and RFC 8092's.
pub spec fn spells(text: [u8], pattern: Pattern) -> Bool {
  parts = text.parts(':')
  match pattern.third {
    none => parts.size == 2
      and spells_span(parts[0], pattern.first, 65_535)
      and spells_span(parts[1], pattern.second, 65_535)
    some(third) => parts.size == 3
      and spells_span(parts[0], pattern.first, 4_294_967_295)
      and spells_span(parts[1], pattern.second, 4_294_967_295)
      and spells_span(parts[2], third, 4_294_967_295)
  }
}

spec fn spells_span(text: [u8], span: Span, widest: Int) -> Bool {
  span.high <= widest
    and (text == decimal(span.low) + "-" + decimal(span.high)
      or (text == decimal(span.low) and span.low == span.high)
      or (text == "*" and span.low == 0 and span.high == widest))
}

// A saved pattern is loaded as the same pattern.
pub proof fn reads_back(pattern: Pattern) { claim Pattern.read(pattern.text()) == pattern }

// A community's own text is a pattern for that value alone, so the two agree on their parts' order.
pub proof fn exact_matches_only_itself(value: Community, other: Community) {
  claim Pattern.read(value.text()) is some(exact) and exact.matches(other) == (other == value)
}

fn Span.text(self, widest: u32) -> Text {
  claim if @high <= widest { spells_span(result, self, widest) }
  claim not result.has(':')

  if @low == @high {
    "{@low}"
  } else if @low == 0 and @high == widest {
    "*"
  } else {
    "{@low}-{@high}"
  }
}

fn read_span(text: Str, widest: u32) -> Span? {
  claim if result is some(span) { spells_span(text, span, widest) }
  claim every span: Span {
    if spells_span(text, span, widest) { result == span }
  }

  if text == "*" { return Span { low: 0, high: widest } }
  (from, through) = text.cut('-')
  (low, high) = (try read_part(from), try read_part(through else from))
  if low <= high <= widest { Span { low, high } } else { none }
}
