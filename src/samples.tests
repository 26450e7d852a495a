// Helpers that make the patterns, communities and entries which tests use.
import ./community { Community }
import ./dictionary { Entry }
import ./pattern { Pattern }

pub fn pattern_of(text: Str) -> Pattern { Pattern.read(text) else panic("that isn't a pattern") }

pub fn community_of(text: Str) -> Community {
  community.read(text) else panic("that isn't a community")
}

pub fn entry_of(pattern: Pattern) -> Entry {
  Entry { pattern, meaning: "meaning", category: "origin" }
}

pub fn entries_of(patterns: [Str]) -> List<Entry> {
  patterns.map(text => entry_of(pattern_of(text)))
}
