// What may be the name of a party, a stake or a zone, and when two names are the same.
import unicode

const dot_above: Char = '\u{307}'

// Returns a stake's name as it's shown, and is used for a zone's too. One crew's s1 is another's
// S1, and nobody can see which kind of space is in a name, or how many.
pub fn read_stake(text: Str) -> Text? {
  first = try text.chars.first()
  if not (unicode.is_letter(first) or first.is_digit()) { return none }
  if text.chars.any(c => spoils_name(c)) { return none }
  unicode.upper(key(unicode.words(text).join(" ")))
}

// An invisible character would make a second stake that looks like the first, and takes its
// extension away. U+FFFD stands for bytes that weren't UTF-8.
fn spoils_name(c: Char) -> Bool {
  c.is_unsafe_to_print() or unicode.is_default_ignorable(c) or c == '\u{fffd}'
}

// If a party could have punctuation, "north (1)" or "north-fixed" would pass for a second party,
// and both versions would count.
pub fn read_party(text: Str) -> Text? {
  var is_in_letter = false
  for c in text.chars {
    is_in_letter = unicode.is_letter(c) or (is_in_letter and is_mark(c))
    if not (is_in_letter or c.is_digit()) { return none }
  }

  if text.is_empty() { none } else { key(text) }
}

// Names have the same key if they differ only in case, or in how an accent was typed. Turkish pairs
// ı with I and i with İ, and other languages pair i with I, so all four have to be one letter.
fn key(name: Str) -> Text {
  folded = unicode.name_key(name)
  if folded.is_ascii() { return folded }

  // Taken apart, İ is an i and a dot, and other accents may come between the two.
  var undotted = "", is_on_i = false
  for c in unicode.nfd(folded).replace("ı", "i").chars {
    if not is_mark(c) { is_on_i = c == 'i' }
    if not (is_on_i and c == dot_above) { undotted.push_char(c) }
  }

  unicode.nfc(undotted)
}

// An accent or a vowel sign, which is part of the letter before it. An invisible mark is neither.
fn is_mark(c: Char) -> Bool {
  unicode.category(c) is :nonspacing_mark | :spacing_mark and not unicode.is_default_ignorable(c)
}
