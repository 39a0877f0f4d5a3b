// Reads references and numbers out of what's written on a line.
part of suggestions

// A reference may have spaces in it, as INV 2026 207 does.
const max_reference_words = 4

// Returns the ways to divide the text into words. The first is at its spaces, so that a reference
// with any amount of punctuation is one word. Any second is at its punctuation too.
fn readings(text: Str) -> List<List<Str>> {
  (spaced, punctuated) = (unicode.words(text), wording.between_punctuation(text))
  if spaced == punctuated { [spaced] } else { [spaced, punctuated] }
}

// Returns its reference if that's a number, and any number that it calls a cheque's. Other numbers
// in a description could be anything, such as a card's.
fn numbers_of(entry: Entry) -> List<Text> {
  var keys: List<Text> = [reference_key(entry.reference)]
  for words in readings(entry.name()) {
    var follows_cheque = false
    for word in words {
      key = reference_key(word)
      if key is "" | "no" | "number" { continue }
      if follows_cheque { keys.push_unique(key) }
      follows_cheque = key is "cheque" | "check" | "chq"
    }
  }

  keys.filter(key => not key.is_empty() and key.bytes.all(byte => byte.is_digit()))
}

// Returns the key of each run of words that could be a reference.
fn phrases_in(words: [Str]) -> List<Text> {
  plain_words = words.map(word => letters_and_digits(word))
  var phrases = List<Text>()
  for first in 0..words.size {
    var phrase = ""
    for word in plain_words[first..].first_items(max_reference_words) {
      phrase.add(word)
      phrases.push(without_padding(phrase))
    }
  }

  phrases
}

// Letters and then a number, as in INV-208. The number has no zeros in front.
type Serial { letters: Text, number: Text }

fn has_digit(text: Str) -> Bool { text.chars.any(char => unicode.is_digit(char)) }

// Returns the key of what comes before the first digit, the number there, and the key of the rest.
fn cut_at_number(text: Str) -> (Text, Text, Text) {
  (letters, from_number) = unicode.split_prefix_where(text, char => not unicode.is_digit(char))
  key = reference_key(from_number)
  (number, rest) = unicode.split_prefix_where(key, char => unicode.is_digit(char))
  (reference_key(letters), number, rest)
}

// Returns none unless the whole reference is letters and then digits.
fn serial_of(reference: Str) -> Serial? {
  (letters, number, rest) = cut_at_number(reference)
  if letters.is_empty() or not has_digit(reference) or not rest.is_empty() { return none }
  Serial { letters, number }
}

// Returns each number with the letters before it, which may begin a few words earlier.
fn serials_in(words: [Str]) -> List<Serial> {
  var serials = List<Serial>()
  for at, word in words {
    if not has_digit(word) { continue }
    (own_letters, number, _) = cut_at_number(word)
    var letters = own_letters
    if not letters.is_empty() { serials.push(Serial { letters, number }) }
    for earlier in reverse words[..at].last_items(max_reference_words - 1) {
      if has_digit(earlier) { break }
      letters = reference_key(earlier) + letters
      serials.push(Serial { letters, number })
    }
  }

  serials
}

// Banks pad and punctuate references in their own ways, so "#001041" has the same key as "1041".
pub fn reference_key(reference: Str) -> Text { without_padding(letters_and_digits(reference)) }

fn without_padding(key: Str) -> Str { key[key.skip(0, "0")..] }

// They're all in one case.
fn letters_and_digits(text: Str) -> Text {
  var kept = ""
  for char in text.chars {
    is_blank = char.is_space() or not unicode.is_printable(char)
    if is_blank or unicode.is_punctuation_or_symbol(char) { continue }
    kept.push_char(unicode.fold_char(char))
  }

  kept
}
