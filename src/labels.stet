// The labels in a pasted list, such as "Large Community:". A label is a word of one of the forms
// below, in any case. It may have a qualifier in front, with "BGP" between them.
part of paste

type Form =
  // "Community" or "Communities", with at most "BGP" and one of "standard", "large", "ext" and
  // "extended" joined to its front, as in "BGP.large_community". GoBGP's "Extcomms" is one too.
  | usual
  // Any other word that ends like those and has no digit, such as "route.ext_communities".
  | prefixed
  // "Large", "Ext", "Ext." or "Extended".
  | qualifier
  // "Standard".
  | standard

data LabelWord { form: Form, is_extended: Bool }

// Without its colon, a word such as "customer-community" may be an operator's name for a value.
fn LabelWord.needs_colon(self) -> Bool { @form is not :usual }

// Whether a value may come right after its colon. Junos's "large:1:2:3" is all one value.
fn LabelWord.may_touch_value(self) -> Bool { @form is :usual | :standard or @is_extended }

// Whether a qualifier in front is part of the label. Otherwise that's a value, as in
// `"large"], "extended":` or `large Standard:`.
fn LabelWord.takes_qualifier(self, follows_punctuation: Bool) -> Bool {
  match @form {
    :usual => true
    :prefixed | :qualifier => not follows_punctuation
    :standard => false
  }
}

// What the values from one label to the next are.
type Section = ordinary | extended

// `size` is in words. A count such as "(1 community)" begins no section, unless it says "extended".
data Label { size: Size, begins: Section? }

// Returns the label that begins at this word, if one does.
fn label_at(words: [Word], at: Size) -> Label? {
  (size, is_extended) = match words[at].as_label() {
    some(word) => (1, word.is_extended)
    none => try qualified_label(words[at..])
  }

  if is_extended { return Label { size, begins: :extended } }
  Label { size, begins: if ends_count(words, at) { none } else { :ordinary } }
}

// If the words begin with a label such as "Extended BGP Communities:", returns its size and whether
// any of it says "extended".
fn qualified_label(words: [Word]) -> (Size, Bool)? {
  first = try read_label_word(words[0].text)
  if first.form is not :qualifier { return none }
  size = if (try words.get(1)).text.equals_no_case_ascii("bgp") { 3 } else { 2 }
  last_word = try words.get(size - 1)
  last = try last_word.as_label()
  if not last.takes_qualifier(last_word.follows_punctuation) { return none }
  (size, first.is_extended or last.is_extended)
}

// Whether the word is the last in its pair of brackets, and follows a number there.
fn ends_count(words: [Word], at: Size) -> Bool {
  words[at].pair is some(pair)
    and words.get(at - 1) is some(before)
    and before.pair == pair
    and read_part(before.text) is not none
    and words.get(at + 1)?.pair != pair
}

const quotes_and_spaces = ascii_set("\"' ")

// Returns none unless the word is a label by itself. In JSON, a quote comes before its colon.
fn Word.as_label(self) -> LabelWord? {
  if @text.strip_suffix(":") is some(name) {
    return read_label_word(name.trim_chars(quotes_and_spaces))
  }

  word = try read_label_word(@text)
  if word.needs_colon() { none } else { word }
}

const joiners = ascii_set(".-_")

// Reads a word that's without its colon. Returns none if it has none of the forms.
fn read_label_word(name: Str) -> LabelWord? {
  if name.bytes.any(byte => byte.is_digit()) { return none }
  lower = name.lower_ascii()
  match lower {
    "standard" => LabelWord { form: :standard, is_extended: false }
    "large" => LabelWord { form: :qualifier, is_extended: false }
    "ext" | "ext." | "extended" => LabelWord { form: :qualifier, is_extended: true }
    else => match try prefix_of(lower) {
      "" | "standard" | "large" => LabelWord { form: :usual, is_extended: false }
      "ext" | "extended" => LabelWord { form: :usual, is_extended: true }
      else => LabelWord {
        form: :prefixed,
        is_extended: lower.split_in(joiners)
          .any(piece => (prefix_of(piece) else piece) is "ext" | "extended"),
      }
    }
  }
}

// Returns what's in front of "community" or "communities", leaving out "bgp" and the joiners, such
// as "large" for "bgp.large_community". Returns none if the word ends in neither.
fn prefix_of(lower: Str) -> Text? {
  if lower == "extcomms" { return "ext" }
  front = lower.strip_suffix("community") else lower.strip_suffix("communities") else return none
  front.replace(".", "").replace("-", "").replace("_", "").trim_prefix("bgp").trim_suffix("bgp")
}
