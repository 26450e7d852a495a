// Reads a route's AS path as a router prints it.
import ./community { read_part }
import ./paste

pub const max_hops = 100

// The networks that a route has crossed, each once, with the nearest first. A number needn't be one
// that can have a dictionary.
pub type AsPath { pub readonly hops: List<Int> }
  claim @hops.size <= 100 and @hops.all_distinct(number => number)

// RFC 6996 lets any network use these, so none of them belongs to one.
pub fn is_private(number: Int) -> Bool { number is 64_512..=65_534 | 4_200_000_000..=4_294_967_294 }

pub type BadPath = bad_word(Text) | too_many_hops

// Returns none if the text has no words.
pub fn read(printed: Str) -> AsPath? {
  var words = paste.plain_words(printed)
  if (try words.last()).lower_ascii() is "i" | "e" | "?" { _ = words.pop() }

  var numbers = Set<Int>()
  for word in words {
    _ = numbers.add(read_number(word) else fail BadPath.bad_word(word))
  }

  if numbers.size > max_hops { fail BadPath.too_many_hops }
  AsPath { hops: numbers.keys() }
}

// Reads "65546" or "1.10" (RFC 5396), either of which may have "AS" in front.
fn read_number(word: Str) -> Int? {
  lower = word.lower_ascii()
  (first, second) = lower.trim_prefix("as").cut('.')
  number = try read_part(first)
  low = second else return Int(number)
  Int(try u16.of(number)) * 65_536 + try u16.of(try read_part(low))
}
