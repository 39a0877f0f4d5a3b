// Reads the references and the cheques' numbers out of what's written on a line, and says when two
// lines share one or disagree.
import unicode
import ./entries { Entry }
import ./wording

// A reference may have spaces in it, as INV 2026 207 does.
const max_reference_words = 4

// All that identifies a line, as keys that don't depend on how it's spelled.
pub type References {
  // Its own reference, from its Reference column. It may be empty.
  pub readonly key: Text,
  // Each run of words in its description that could be another line's reference.
  pub readonly phrases: List<Text>,
  // How many of those come first, from dividing it at its spaces alone.
  spaced_count: Size,
  cheque_numbers: List<Text>,
  // Its own reference, if that's a serial, and every serial within that or its description.
  serial: Serial?,
  serials: List<Serial>,
}

pub fn References.new(entry: Entry) -> References {
  described = readings(entry.description)
  var phrases = phrases_in(described[0])
  spaced_count = phrases.size
  if described is [_, punctuated] {
    phrases.append(Set.of(phrases_in(punctuated)).difference(Set.of(phrases)).keys())
  }

  References {
    key: reference_key(entry.reference),
    phrases,
    spaced_count,
    cheque_numbers: cheque_numbers_of(entry),
    serial: serial_of(entry.reference),
    serials: (readings(entry.reference) + described).flat_map(words => serials_in(words)),
  }
}

// Two descriptions have one key if their words are the same, as O'Neil and ONEIL are.
pub fn References.description_key(self) -> [Text] { @phrases[..@spaced_count] }

// The other line has this one's own reference. A statement often has no column for references, and
// puts them in the description.
pub fn References.is_named_by(self, other: References) -> Bool {
  not @key.is_empty() and (@key == other.key or other.phrases.has(@key))
}

pub fn References.shares_reference(self, other: References) -> Bool {
  @is_named_by(other) or other.is_named_by(self)
}

// The digit may be of any script.
pub fn References.shares_reference_with_digit(self, other: References) -> Bool {
  (has_digit(@key) and @is_named_by(other)) or (has_digit(other.key) and other.is_named_by(self))
}

// The hint about duplicates counts only 0 to 9 as digits, where matching counts those of any
// script. Using `has_digit` there would give hints that she doesn't get today.
pub fn References.has_ascii_digit(self) -> Bool { @key.bytes.any(byte => byte.is_digit()) }

fn References.shares_cheque_number(self, other: References) -> Bool {
  @cheque_numbers.any(number => other.cheque_numbers.has(number))
}

// They share something that names one payment. A reference with no digit comes round again.
pub fn References.is_identified_with(self, other: References) -> Bool {
  @shares_reference_with_digit(other) or @shares_cheque_number(other)
}

pub fn References.disagrees_with(self, other: References) -> Bool {
  @has_other_cheque(other) or @has_other_serial(other) or other.has_other_serial(self)
}

// Two different numbers are probably two different cheques.
fn References.has_other_cheque(self, other: References) -> Bool {
  not @cheque_numbers.is_empty()
    and not other.cheque_numbers.is_empty()
    and not @shares_cheque_number(other)
    and not @is_cheque_named_by(other)
    and not other.is_cheque_named_by(self)
}

fn References.is_cheque_named_by(self, other: References) -> Bool {
  @cheque_numbers.has(@key) and @is_named_by(other)
}

// INV-207 and INV-208 are two invoices, but a reference with other letters may be the bank's own.
fn References.has_other_serial(self, other: References) -> Bool {
  own = @serial else return false
  other.serials.any(each => each.letters == own.letters and each.number != own.number)
    and not @is_named_by(other)
}

// Returns the ways to divide the text into words. The first is at its spaces, so that a reference
// with any amount of punctuation is one word. Any second is at its punctuation too.
fn readings(text: Str) -> List<List<Str>> {
  (spaced, punctuated) = (unicode.words(text), wording.between_punctuation(text))
  if spaced == punctuated { [spaced] } else { [spaced, punctuated] }
}

// Returns its reference if that's a number, and any number that it calls a cheque's. Other numbers
// in a description could be anything, such as a card's.
fn cheque_numbers_of(entry: Entry) -> List<Text> {
  var keys: List<Text> = [reference_key(entry.reference)]
  for words in readings(entry.name()) {
    var follows_cheque = false
    for word in words {
      key = reference_key(word)
      if key is "" | "no" | "number" { continue }
      if follows_cheque { keys.push_unique(key) }
      follows_cheque = key is "cheque" | "check" | "chq"
    }
  }

  keys.filter(key => not key.is_empty() and key.bytes.all(byte => byte.is_digit()))
}

// Returns the key of each run of words that could be a reference.
fn phrases_in(words: [Str]) -> List<Text> {
  plain_words = words.map(word => letters_and_digits(word))
  var phrases = List<Text>()
  for first in 0..words.size {
    var phrase = ""
    for word in plain_words[first..].first_items(max_reference_words) {
      phrase.add(word)
      phrases.push(without_padding(phrase))
    }
  }

  phrases
}

// Letters and then a number, as in INV-208. The number has no zeros in front.
type Serial { letters: Text, number: Text }

fn has_digit(text: Str) -> Bool { text.chars.any(char => unicode.is_digit(char)) }

// Returns the key of what comes before the first digit, the number there, and the key of the rest.
fn cut_at_number(text: Str) -> (Text, Text, Text) {
  (letters, from_number) = unicode.split_prefix_where(text, char => not unicode.is_digit(char))
  key = reference_key(from_number)
  (number, rest) = unicode.split_prefix_where(key, char => unicode.is_digit(char))
  (reference_key(letters), number, rest)
}

// Returns none unless the whole reference is letters and then digits.
fn serial_of(reference: Str) -> Serial? {
  (letters, number, rest) = cut_at_number(reference)
  if letters.is_empty() or not has_digit(reference) or not rest.is_empty() { return none }
  Serial { letters, number }
}

// Returns each number with the letters before it, which may begin a few words earlier.
fn serials_in(words: [Str]) -> List<Serial> {
  var serials = List<Serial>()
  for at, word in words {
    if not has_digit(word) { continue }
    (own_letters, number, _) = cut_at_number(word)
    var letters = own_letters
    if not letters.is_empty() { serials.push(Serial { letters, number }) }
    for earlier in reverse words[..at].last_items(max_reference_words - 1) {
      if has_digit(earlier) { break }
      letters = reference_key(earlier) + letters
      serials.push(Serial { letters, number })
    }
  }

  serials
}

// Banks pad and punctuate references in their own ways, so "#001041" has the same key as "1041".
fn reference_key(reference: Str) -> Text { without_padding(letters_and_digits(reference)) }

fn without_padding(key: Str) -> Str { key[key.skip(0, "0")..] }

// They're all in one case.
fn letters_and_digits(text: Str) -> Text {
  var kept = ""
  for char in text.chars {
    is_blank = char.is_space() or not unicode.is_printable(char)
    if is_blank or unicode.is_punctuation_or_symbol(char) { continue }
    kept.push_char(unicode.fold_char(char))
  }

  kept
}
