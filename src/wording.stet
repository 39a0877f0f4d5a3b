// Divides what's written on a line into words.
import unicode
import ./entries { Entry }

// A mark between two digits is part of a date or an amount, so it doesn't end a word.
pub fn between_punctuation(text: Str) -> List<Str> {
  var words = List<Str>(), start: Size = 0, follows_digit = false
  for (at, char) in unicode.char_indices(text) {
    end = at + char.utf8_size()
    is_mark = unicode.is_punctuation_or_symbol(char)
    if char.is_space() or (is_mark and not (follows_digit and starts_with_digit(text[end..]))) {
      if start < at { words.push(text[start..at]) }
      start = end
    }

    follows_digit = unicode.is_digit(char)
  }

  if start < text.size { words.push(text[start..]) }
  words
}

fn starts_with_digit(text: Str) -> Bool {
  text.decode_char(0) is some((first, _)) and unicode.is_digit(first)
}

// Returns the words in a form that's the same whatever their case.
pub fn keys(text: Str) -> List<Text> {
  between_punctuation(text).map(word => unicode.name_key(word))
}

// The words with these keys come together and whole, in its reference or in its description.
pub fn has(entry: Entry, wanted: [Text]) -> Bool {
  has_run(keys(entry.reference), wanted) or has_run(keys(entry.description), wanted)
}

fn has_run(words: [Text], wanted: [Text]) -> Bool {
  for first in 0..words.size {
    if words[first..].first_items(wanted.size) == wanted { return not wanted.is_empty() }
  }

  false
}
