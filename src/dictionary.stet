// A dictionary, which gives each value that it describes just one meaning.
import json { Json }
import server/store
import ./community { Community }
import ./pattern { Pattern }

pub type Meaning = Text
  where not it.is_blank() and it.char_count() <= 500, "must have 1 to 500 characters"

// Such as "origin", "action" or "informational". Operators may choose others.
pub type Category = Text
  where not it.is_blank() and it.char_count() <= 40, "must have 1 to 40 characters"

// Whether the text has no control character but tabs and line feeds. A terminal may obey the
// others.
pub fn has_no_controls(text: Str) -> Bool {
  text.chars.all(c => c is '\t' | '\n' | ' '..='~' or c > '\u{9f}')
}

pub data Entry is Json { pattern: Pattern, meaning: Meaning, category: Category }

pub fn Entry.is_fit_to_show(self) -> Bool {
  has_no_controls(@meaning) and has_no_controls(@category)
}

// A publish compares every pair of entries, which is what limits this.
pub const max_entries = 10_000

// It has no ties. That isn't a claim on this type, because the store would then compare every pair
// again as it saves and loads the row, while other requests wait. It's one on Accepted instead.
pub type Dictionary { pub readonly entries: List<Entry> }
pub Dictionary is store.Row

// Whether there's a value for which neither pattern would win.
fn are_tied(a: Pattern, b: Pattern) -> Bool { a.overlaps(b) and a.coverage() == b.coverage() }

pub spec fn has_no_ties(entries: [Entry]) -> Bool {
  every later in 0..entries.size {
    every earlier in 0..later {
      not entries[earlier].pattern.overlaps(entries[later].pattern)
        or entries[earlier].pattern.coverage() != entries[later].pattern.coverage()
    }
  }
}

// The positions of two entries that overlap and cover equally many values.
pub data Tie { earlier: Size, later: Size }

pub fn Dictionary.new(entries: [Entry]) -> Dictionary {
  claim if succeeds { result.entries == entries and has_no_ties(entries) }
  claim if fails Tie { earlier, later } {
    earlier < later < entries.size
      and entries[earlier].pattern.overlaps(entries[later].pattern)
      and entries[earlier].pattern.coverage() == entries[later].pattern.coverage()
  }

  for later in 0..entries.size {
    for earlier in 0..later {
      if are_tied(entries[earlier].pattern, entries[later].pattern) { fail Tie { earlier, later } }
    }
  }

  Dictionary { entries: copy entries }
}

// A dictionary that may be published. It's never saved, so its claims are proved and never run.
pub type Accepted { pub readonly dictionary: Frozen<Dictionary> }
  claim has_no_ties(@dictionary.entries)
  claim every entry in @dictionary.entries { entry.is_fit_to_show() }

pub fn Accepted.new(entries: [Entry]) -> Accepted {
  proved require every entry in entries { entry.is_fit_to_show() }
  claim if has_no_ties(entries) { succeeds and result.dictionary.entries == entries } else { fails }

  Accepted { dictionary: Frozen.of(Dictionary(entries)) }
}

pub spec fn Dictionary.describes(self, community: Community) -> Bool {
  any entry in @entries { entry.pattern.matches(community) }
}

// Whether the entry is one of the dictionary's that matches, and no other that does is narrower.
pub spec fn Dictionary.gives(self, community: Community, entry: Entry) -> Bool {
  @entries.has(entry) and entry.pattern.matches(community) and every other in @entries {
    if other.pattern.matches(community) { entry.pattern.coverage() <= other.pattern.coverage() }
  }
}

// Returns the position of the most specific entry that matches, or none if no entry does.
pub fn Dictionary.find(self, community: Community) -> Size? {
  claim (result is none) == (every entry in @entries { not entry.pattern.matches(community) })
  claim if result is some(best) { best < @entries.size and @gives(community, @entries[best]) }

  // Every other match covers more, so the order of the entries never decides a meaning.
  claim if result is some(best) and has_no_ties(@entries) {
    every at, other in @entries {
      if at != best and other.pattern.matches(community) {
        @entries[best].pattern.coverage() < other.pattern.coverage()
      }
    }
  }

  var best: Size? = none
  for at, entry in @entries {
    if not entry.pattern.matches(community) { continue }
    if best is some(rival) and @entries[rival].pattern.coverage() <= entry.pattern.coverage() {
      continue
    }

    best = at
  }

  best
}
