// Community values, and their text.
import json { Json }

// A standard community (RFC 1997) has two 16-bit halves, and a large one (RFC 8092) has three
// 32-bit parts. By convention, the first is the AS number of the network that gives it its meaning.
pub type Community = standard(u16, u16) | large(u32, u32, u32)

// This is only written in the keys of kept answers, where its length is much of a lookup's time.
pub Community is Json {
  standard as "s"
  large as "l"
}

pub fn Community.first_part(self) -> Int {
  claim @text().starts_with("{result}:")

  match self {
    :standard(first, _) => first
    :large(first, _, _) => first
  }
}

pub fn Community.text(self) -> Text {
  match self {
    :standard(first, second) => "{first}:{second}"
    :large(first, second, third) => "{first}:{second}:{third}"
  }
}

// Reads "64500:100" or "64500:1:2". Returns none for anything else, such as a part that's too wide.
pub fn read(text: Str) -> Community? {
  claim if result is some(community) { community.text() == text }

  (head, tail) = text.cut(':')
  (middle, last) = (try tail).cut(':')
  (first, second) = (try read_part(head), try read_part(middle))
  match last {
    none => :standard(try u16.of(first), try u16.of(second))
    some(third) => :large(first, second, try read_part(third))
  }
}

// Reads a 32-bit number. A sign or a leading zero is refused, since it wouldn't be written back.
pub fn read_part(text: Str) -> u32? {
  claim if result is some(part) { text.bytes == decimal(part) }
  claim every part: u32 {
    if text.bytes == decimal(part) { result == part }
  }

  if text.size > 1 and text[0] == '0' { return none }
  proof one_decimal(text.bytes)
  u32.of(try text.to_u64())
}

// Every community can be read, so `read` doesn't meet its claim by refusing some.
pub proof fn reads_back(community: Community) { claim read(community.text()) == community }
