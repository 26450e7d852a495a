// Searches a dictionary for many communities at once. Anyone can publish 10,000 patterns that match
// everyone's values, so comparing each entry with each value would let them slow every lookup.
import ./community { Community }
import ./dictionary { Dictionary, Entry }
import ./pattern { Pattern }

// The position of each community's entry in the dictionary, or none if it has none.
pub type Positions = List<Size?>

// Whether the position is that of the community's most specific entry, or none if it has no entry.
pub spec fn is_answer(dictionary: Dictionary, community: Community, position: Size?) -> Bool {
  match position {
    none => not dictionary.describes(community)
    some(at) => at < dictionary.entries.size and dictionary.gives(community, dictionary.entries[at])
  }
}

// With no more entries or values than this, comparing every pair is quicker than sorting.
const few = 16

pub fn find_all(dictionary: Dictionary, communities: [Community]) -> Positions {
  claim result.size == communities.size
  claim every at, community in communities { is_answer(dictionary, community, result[at]) }

  entries = dictionary.entries
  if min(entries.size, communities.size) <= few {
    return communities.map(community => dictionary.find(community))
  }

  order = narrowest_first(entries)
  firsts = first_matches(order.map(at => entries[at].pattern), communities)
  firsts.map(first => first.map(at => order[at]))
}

// Returns the entries' positions, sorted by how many values they cover.
fn narrowest_first(entries: [Entry]) -> List<Size> {
  claim every at in result { at < entries.size }
  claim every at in 0..entries.size { result.has(at) }
  claim every later in 0..result.size {
    every earlier in 0..later {
      entries[result[earlier]].pattern.coverage() <= entries[result[later]].pattern.coverage()
    }
  }

  var order: List<Size> = List.filled_by(entries.size, at => at)
  coverages = entries.map(entry => entry.pattern.coverage())
  order.sort_by(at => coverages[at])
  order
}

spec fn is_first(patterns: [Pattern], community: Community, position: Size?) -> Bool {
  match position {
    none => every pattern in patterns { not pattern.matches(community) }
    some(at) => at < patterns.size
      and patterns[at].matches(community)
      and every earlier in 0..at { not patterns[earlier].matches(community) }
  }
}

// Returns the position of the first pattern that matches each community. It takes 64 communities at
// a time, as a mask in which bit k stands for the one at `start + k`.
fn first_matches(patterns: [Pattern], communities: [Community]) -> Positions {
  claim result.size == communities.size
  claim every at, community in communities { is_first(patterns, community, result[at]) }

  first = Axis(patterns, communities, :first)
  second = Axis(patterns, communities, :second)
  third = Axis(patterns, communities, :third)
  var found = Positions()
  while found.size < communities.size {
    invariant every at, position in found { is_first(patterns, communities[at], position) }

    start = found.size
    (a, b, c) = (first.masks(start), second.masks(start), third.masks(start))
    matched = List.filled_by(patterns.size, at => a[at] & b[at] & c[at])
    prove every k in 0..min(64, communities.size - start) {
      every at, pattern in patterns {
        has_bit(matched[at], k) == pattern.matches(communities[start + k])
      }
    }

    found.extend(first_with_each_bit(matched).first_items(communities.size - start))
  }

  found
}

// Returns the position of the first mask that has each of the 64 bits.
fn first_with_each_bit(masks: [u64]) -> Positions {
  claim result.size == 64
  claim every k in 0..64 { is_first_with_bit(masks, k, result[k]) }

  var firsts: Positions = List.filled(64, none), seen = u64(0)
  for at, mask in masks {
    invariant every k in 0..64 {
      has_bit(seen, k) == (firsts[k] is not none) and is_first_with_bit(masks[..at], k, firsts[k])
    }

    new = mask & ~seen
    if new == 0 { continue }
    seen |= new
    firsts = List.filled_by(64, k => if (new >> k) & 1 == 1 { some(at) } else { firsts[k] })
  }

  firsts
}

spec fn is_first_with_bit(masks: [u64], k: Int, position: Size?) -> Bool {
  match position {
    none => every mask in masks { not has_bit(mask, k) }
    some(at) => at < masks.size
      and has_bit(masks[at], k)
      and every earlier in 0..at { not has_bit(masks[earlier], k) }
  }
}

type Part = first | second | third

// Stands for the third part that a standard community or pattern doesn't have.
const absent = -1

fn Part.of(self, community: Community) -> Int {
  match (self, community) {
    (:first, :standard(n, _)) | (:second, :standard(_, n)) => n
    (:third, :standard(_, _)) => absent
    (:first, :large(n, _, _)) | (:second, :large(_, n, _)) | (:third, :large(_, _, n)) => n
  }
}

// The numbers or ranks from `from` up to, but not including, `to`.
data Range { from: Int, to: Int }

fn Part.range_in(self, pattern: Pattern) -> Range {
  span = match self {
    :first => pattern.first
    :second => pattern.second
    :third => pattern.third else return Range { from: absent, to: absent + 1 }
  }

  Range { from: span.low, to: Int(span.high) + 1 }
}

// One part of each pattern and each community. Each number is replaced by its rank, which is how
// many communities have a lower one there.
type Axis { ranges: List<Range>, ranks: List<Size> }
  claim every range in @ranges {
    0 <= range.from <= @ranks.size and 0 <= range.to <= @ranks.size
  }
  claim every rank in @ranks { rank <= @ranks.size }

spec fn Axis.allows(self, pattern: Int, community: Int) -> Bool {
  0 <= community < @ranks.size and @ranges[pattern].from <= @ranks[community] < @ranges[pattern].to
}

fn Axis.new(patterns: [Pattern], communities: [Community], part: Part) -> Axis {
  claim result.ranges.size == patterns.size and result.ranks.size == communities.size
  claim every p, pattern in patterns {
    every c, community in communities {
      result.allows(p, c)
        == (part.range_in(pattern).from <= part.of(community) < part.range_in(pattern).to)
    }
  }

  numbers = communities.map(community => part.of(community))
  sorted = numbers.sorted()
  Axis {
    ranges: patterns.map(pattern => {
      Range { from, to } = part.range_in(pattern)
      Range { from: rank_of(sorted, from), to: rank_of(sorted, to) }
    }),
    ranks: numbers.map(number => rank_of(sorted, number)),
  }
}

fn rank_of(sorted: [Int], number: Int) -> Size {
  claim result <= sorted.size
  claim if sorted.is_sorted() {
    every at, other in sorted { (at < result) == (other < number) }
  }

  sorted.partition_point(other => other < number)
}

// Returns each pattern's mask of the communities that this part of it allows.
fn Axis.masks(self, start: Size) -> List<u64> {
  claim result.size == @ranges.size
  claim every at, mask in result {
    every k in 0..64 { has_bit(mask, k) == @allows(at, start + k) }
  }

  // `at_least[r]` first gets the communities whose rank is r, and then those with a higher one.
  var at_least = List.filled(@ranks.size + 1, u64(0))
  block = @ranks[start..].first_items(64)
  for k, rank in block { at_least[rank] |= u64(1) << k }

  for rank in reverse 0..@ranks.size {
    invariant every r, mask in at_least {
      every j in 0..64 {
        has_bit(mask, j) == (j < block.size and (block[j] == r or rank <= r < block[j]))
      }
    }

    at_least[rank] |= at_least[rank + 1]
  }

  @ranges.map(range => at_least[range.from] & ~at_least[range.to])
}
