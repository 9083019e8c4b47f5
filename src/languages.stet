// Language tags, and which way a text is written.
import unicode
import ./characters { is_ignorable }

// A tag such as "ar" or "pt-br". It's in lower case, so that a language has only one memory.
pub type Language = Text where is_tag(it)

pub fn parse(text: Str) -> Language? { Language.of(text.lower_ascii()) }

fn is_tag(text: Str) -> Bool {
  primary = primary_part(text)
  2 <= primary.size <= 3
    and primary.bytes.all(b => b is 'a'..='z')
    and text.split('-').all(part => {
      1 <= part.size <= 8 and part.bytes.all(b => b is 'a'..='z' | '0'..='9')
    })
}

fn primary_part(tag: Str) -> Str { tag.cut('-').0 }

// Ignores the region, so that "en-GB" is the same as "EN".
pub fn is_same(a: Str, b: Str) -> Bool { primary_part(a).equals_no_case_ascii(primary_part(b)) }

pub type Direction = ltr | rtl

// This goes by the letters and not the tag, because Kurdish and Rohingya, among others, are written
// both ways. A third is enough, since right-to-left text often has names in Latin letters.
pub fn direction_of(text: Str) -> Direction {
  letters = text.char_list().filter(unicode.is_letter)
  if letters.count(is_right_to_left) * 3 > letters.size { :rtl } else { :ltr }
}

// Returns the letters of a text's words, apart from those that `other` has too, in any case.
pub fn letters_of_new_words(text: Str, other: Str) -> Text {
  known = Set.of(letters_by_word(other))
  letters_by_word(text).filter(word => not known.has(word)).join("")
}

// Arabic and Hebrew join short words to the next, even to a name in Latin letters.
fn letters_by_word(text: Str) -> List<Text> {
  var words: List<Text> = [""], was_right_to_left = false
  for c in unicode.name_key(text).chars {
    if is_ignorable(c) { continue }
    is_letter = unicode.is_letter(c)
    is_in_word = is_letter or unicode.category(c) is :nonspacing_mark | :spacing_mark
    if not is_in_word or is_right_to_left(c) != was_right_to_left { words.push("") }
    if is_letter { words[words.size - 1].push_char(c) }
    was_right_to_left = is_right_to_left(c)
  }

  words
}

pub fn has_right_to_left(text: Str) -> Bool { text.chars.any(is_right_to_left) }

// One right-to-left letter or mark is enough to reverse the groups of digits that follow it.
pub fn can_reverse_numbers(text: Str) -> Bool {
  text.chars.any(c => is_right_to_left(c) or c is '\u{200f}' | '\u{202b}' | '\u{2067}')
}

// Unicode sets these blocks aside for right-to-left scripts.
fn is_right_to_left(c: Char) -> Bool {
  c is '\u{590}'..='\u{8ff}' | '\u{fb1d}'..='\u{fdff}' | '\u{fe70}'..='\u{feff}'
    or c is '\u{10800}'..='\u{10fff}' | '\u{1e800}'..='\u{1efff}'
}

expect parse("pt-BR") == "pt-br"
expect ["", "a", "arabic", "ar-", "ar_EG", "../ar"].all(text => parse(text) is none)
expect direction_of("اتصل بمكتب UNHCR") == :rtl
expect direction_of("The word لجوء means asylum") == :ltr
