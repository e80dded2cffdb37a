// When two names of parties, stakes or zones are the same.
import unicode

const dot_above: Char = '\u{307}'

// Names have the same key if they differ only in case, or in how an accent was typed. Turkish pairs
// ı with I and i with İ, and other languages pair i with I, so all four have to be one letter.
pub fn key(name: Str) -> Text {
  folded = unicode.name_key(name)
  if folded.is_ascii() { return folded }

  // Taken apart, İ is an i and a dot, and other accents may come between the two.
  var undotted = "", is_on_i = false
  for c in unicode.nfd(folded).replace("ı", "i").chars {
    if not is_mark(c) { is_on_i = c == 'i' }
    if not (is_on_i and c == dot_above) { undotted.push_char(c) }
  }

  unicode.nfc(undotted)
}

// An accent or a vowel sign, which is part of the letter before it. An invisible mark is neither.
pub fn is_mark(c: Char) -> Bool {
  unicode.category(c) is :nonspacing_mark | :spacing_mark and not unicode.is_default_ignorable(c)
}
