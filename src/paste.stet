// Reads a community list as a router prints it.
import ./community { Community, read_part }

part labels

// A value as it was pasted. `community` is none if it isn't a standard or a large community.
pub data Value { text: Text, community: Community? }

// Returns the list's values in order. Only punctuation and labels are left out.
pub fn read(pasted: Str) -> List<Value> {
  spaced = with_plain_spaces(pasted)
  words = split(spaced)

  // An extended community can look just like a standard one, and then only its label tells.
  var found = List<(Value, Pair?)>(), at = 0, section = Section.ordinary
  while at < words.size {
    Word { text: word, pair, .. } = words[at]
    next = words.get(at + 1)?.text else ""
    if label_at(words, at) is some(label) {
      section = label.begins else section
      at += label.size
    } else if is_extended_pair(word, next) {
      found.push((Value { text: "{word} {next}", community: none }, pair))
      at += 2
    } else {
      meant = if section is :extended { none } else { read_any_notation(word) }
      found.push((Value { text: word, community: meant }, pair))
      at += 1
    }
  }

  without_guesses(found)
}

// A pair of parentheses or square brackets, and where it opens.
data Pair { start: Size, is_round: Bool }

// `pair` is the innermost that holds the word. `follows_punctuation` is false if there are only
// spaces between it and the word before.
data Word { text: Str, pair: Pair?, follows_punctuation: Bool }

// A pair that holds an unreadable word with no colon isn't a list of communities. It's a comment,
// as in "(Do not blackhole)", or a value's parts, as in "[70000, 1]", so its bare numbers aren't
// read. Nor are the names in parentheses, but square brackets may be a JSON list of names and
// aliases.
fn without_guesses(found: [(Value, Pair?)]) -> List<Value> {
  doubted = Set.of(found.filter_map(((value, pair)) => {
    if value.community is none and not value.text.has(':') { pair?.start } else { none }
  }))

  found.map(((value, pair)) => {
    is_guess = pair is some(around)
      and doubted.has(around.start)
      and (read_one_number(value.text) is not none
        or (around.is_round and read_name(value.text) is not none))
    if is_guess { Value { ..value, community: none } } else { value }
  })
}

// Text from a web page, a document or a file has other spaces, and may begin with a byte-order
// mark.
fn with_plain_spaces(text: Str) -> Text {
  var plain = ""
  for c in text.chars {
    plain.push_char(if c.is_space() or c is '\u{200b}' | '\u{feff}' { ' ' } else { c })
  }

  plain
}

const separators = ascii_set(" ,;|=\"'[]\{}<>()")

// Splits the text at every space and separator, so brackets hold nothing together.
pub fn plain_words(text: Str) -> List<Text> {
  spaced = with_plain_spaces(text)
  spaced.split_in(separators).filter(word => not word.is_empty()).map(word => copy word)
}

// Splits the text at separators, but keeps a value such as BIRD's "(64500, 1, 2)" in one piece.
fn split(text: Str) -> List<Word> {
  var words = List<Word>(), open = OpenPairs {}, follows_punctuation = false, at = 0
  while at < text.size {
    rest = text[at..]
    size = tuple_size(rest)
      else inner_array_size(text[..at], rest)
      else spaced_size(rest)
      else word_size(rest)
    if size == 0 {
      open.pass(rest[0], at)
      if rest[0] != ' ' { follows_punctuation = true }
    } else if rest[..size] != ":" {
      words.push(Word { text: rest[..size], pair: open.innermost(), follows_punctuation })
      follows_punctuation = false
    }

    at += max(size, 1)
  }

  words
}

// Where each pair that's still open began. A bracket closes only one of its own kind.
type OpenPairs { round: List<Size> = [], square: List<Size> = [] }

fn OpenPairs.pass(edit self, separator: u8, at: Size) {
  match separator {
    '(' => @round.push(at)
    '[' => @square.push(at)
    ')' => _ = @round.pop()
    ']' => _ = @square.pop()
    else => {}
  }
}

// Returns the pair that opened last, or none if no pair is open.
fn OpenPairs.innermost(self) -> Pair? {
  match (@round.last(), @square.last()) {
    (none, none) => none
    (some(start), none) => Pair { start, is_round: true }
    (none, some(start)) => Pair { start, is_round: false }
    (some(round), some(square)) => Pair { start: max(round, square), is_round: round > square }
  }
}

// A word ends at a separator, or after a label's colon, as in Huawei's "Community:no-export". In
// JSON, a quote comes between a label and its colon.
fn word_size(text: Str) -> Size {
  size = text.find_in(separators) else text.size
  if text[..size].find(':') is some(colon) {
    ends_label = read_label_word(text[..colon]) is some(word) and word.may_touch_value()
    return if ends_label { colon + 1 } else { size }
  }

  if text.get(size) is not some('"' | '\'') or read_label_word(text[..size]) is none { return size }
  colon = text.skip(size + 1, " ")
  if text.get(colon) == ':' { colon + 1 } else { size }
}

const tuple_ends = ascii_set("():")

// Returns the size of the tuple that the text begins with, if it begins with one. A tuple has a
// number and no well-known name, so "(no-export, blackhole)" is a list of two values.
fn tuple_size(text: Str) -> Size? {
  rest = try text.strip_prefix("(")
  end = try rest.find_in(tuple_ends)
  inside = rest[..end]
  is_tuple = rest[end] == ')'
    and inside.has(',')
    and inside.bytes.any(byte => byte.is_digit())
    and inside.split_in(separators).all(word => read_name(word) is none)

  if is_tuple { end + 2 } else { none }
}

const array_contents = ascii_set("0123456789, ")

// ExaBGP's JSON has an array for each community, as in "[[64500, 1], [64500, 2]]". An array that
// isn't in another is a list of values.
fn inner_array_size(before: Str, text: Str) -> Size? {
  if not text.starts_with("[") { return none }
  outside = before.trim_end()
  is_inner = outside.ends_with("[") or (try outside.strip_suffix(",")).trim_end().ends_with("]")
  end = text.skip(1, array_contents)
  if is_inner and text.get(end) == ']' and read_parts(text[1..end]) is not none {
    end + 1
  } else {
    none
  }
}

const spaced_contents = ascii_set("0123456789.: ")

// Huawei prints the two parts of an extended community as "<64500 : 1>".
fn spaced_size(text: Str) -> Size? {
  if not text.starts_with("<") { return none }
  end = text.skip(1, spaced_contents)
  if text.get(end) == '>' and text[..end].contains(" : ") { end + 1 } else { none }
}

// Some routers print an extended community as "rt 64500:1", whose second word looks like a standard
// community but isn't one.
fn is_extended_pair(word: Str, next: Str) -> Bool {
  word.trim_suffix(":").lower_ascii() is "rt" | "ro" | "soo"
    and next.get(0) is some('0'..='9' | '<')
    and community.read(next) is not some(:large(_, _, _))
}

fn read_any_notation(word: Str) -> Community? {
  if word.strip_prefix("(")?.strip_suffix(")") is some(tuple) { return read_parts(tuple) }
  if word.strip_prefix("[")?.strip_suffix("]") is some(array) { return read_parts(array) }

  // Junos marks a large community.
  if word.strip_prefix("large:") is some(rest) {
    return if community.read(rest) is some(found) and found is :large(_, _, _) {
      found
    } else {
      none
    }
  }

  community.read(word) else read_one_number(word) else read_name(word)
}

fn read_parts(listed: Str) -> Community? {
  community.read(listed.split(',').map(part => part.trim()).join(":"))
}

// Unless it's told otherwise, Cisco IOS prints both halves as one 32-bit number. A number that fits
// in one half is more likely a piece of something else, so it isn't guessed at.
fn read_one_number(word: Str) -> Community? {
  claim every number: u32 {
    if word.bytes == decimal(number) {
      match result {
        some(:standard(first, second)) => first > 0 and first * 65_536 + second == number
        some(:large(_, _, _)) => false
        none => number < 65_536
      }
    }
  }

  number = try read_part(word)
  if number <= 0xffff { none } else { :standard(u16(number >> 16), u16(number & 0xffff)) }
}

// Routers print the well-known communities by name, and differ in case and punctuation.
fn read_name(word: Str) -> Community? {
  match word.lower_ascii().replace("-", "").replace("_", "") {
    "internet" => :standard(0, 0)
    "gracefulshutdown" | "gshut" | "plannedshut" => :standard(0xffff, 0)
    "acceptown" => :standard(0xffff, 1)
    "routefiltertranslatedv4" => :standard(0xffff, 2)
    "routefilterv4" => :standard(0xffff, 3)
    "routefiltertranslatedv6" => :standard(0xffff, 4)
    "routefilterv6" => :standard(0xffff, 5)
    "llgrstale" => :standard(0xffff, 6)
    "nollgr" => :standard(0xffff, 7)
    "acceptownnexthop" => :standard(0xffff, 8)
    "standbype" => :standard(0xffff, 9)
    "blackhole" => :standard(0xffff, 666)
    "noexport" => :standard(0xffff, 0xff01)
    "noadvertise" => :standard(0xffff, 0xff02)
    "noexportsubconfed" | "localas" => :standard(0xffff, 0xff03)
    "nopeer" => :standard(0xffff, 0xff04)
    else => none
  }
}
