import random { Rng }
import ./pattern { Span }
import ./samples { entry_of }

// The numbers are few, so that patterns overlap and values repeat. `widest` is the part's own edge.
fn draw_number(edit rng: Rng, widest: u32) -> u32 {
  if rng.below(10) == 0 { widest } else { u32(rng.below(8)) }
}

fn draw_span(edit rng: Rng, widest: u32) -> Span {
  (one, other) = (draw_number(edit rng, widest), draw_number(edit rng, widest))
  Span { low: min(one, other), high: max(one, other) }
}

fn draw_entry(edit rng: Rng) -> Entry {
  is_large = rng.below(2) == 0
  widest: u32 = if is_large { 0xffff_ffff } else { 0xffff }
  entry_of(Pattern {
    first: draw_span(edit rng, widest),
    second: draw_span(edit rng, widest),
    third: if is_large { draw_span(edit rng, widest) } else { none },
  })
}

fn draw_community(edit rng: Rng) -> Community {
  (a, b) = (draw_number(edit rng, 0xffff_ffff), draw_number(edit rng, 0xffff_ffff))
  if rng.below(2) == 0 { return :standard(u16.wrap(a), u16.wrap(b)) }
  :large(a, b, draw_number(edit rng, 0xffff_ffff))
}

test "searching for many values at once finds what searching for each does" (seed: u64) {
  var rng = random.new(seed), entries = List<Entry>()
  while entries.size <= few {
    more = entries + [draw_entry(edit rng)]
    _ = Dictionary(more) catch _ { continue }  // It has a tie.
    entries = more
  }

  dictionary = Dictionary(entries)
  communities = List.filled_by(each(0, few + 1, 64, 65, 200), _ => draw_community(edit rng))
  expect find_all(dictionary, communities) == communities.map(one => dictionary.find(one))
}
