// Kinds of character that are easily mixed up. Each rule needs just the kind that it uses.
import unicode

// There are three kinds of invisible character, and each includes the one before it.

// Such as a soft hyphen or a direction mark. It takes no room, so it doesn't divide a number.
pub fn is_ignorable(c: Char) -> Bool { unicode.is_default_ignorable(c) }

// A link that has only these looks empty.
pub fn is_space_or_ignorable(c: Char) -> Bool { c.is_space() or is_ignorable(c) }

// An editor may add or drop these in a pasted suggestion, and nobody would notice.
pub fn is_space_ignorable_or_control(c: Char) -> Bool {
  is_space_or_ignorable(c) or unicode.category(c) is :control | :format
}

// A space of any width, but not a tab or a new line.
pub fn is_space_in_line(c: Char) -> Bool {
  c is ' ' | '\u{a0}' | '\u{2000}'..='\u{200a}' | '\u{202f}'
}

// A hyphen, an en dash or a minus sign. These join the groups of any number.
pub fn is_short_dash(c: Char) -> Bool { c is '-' | '\u{2010}'..='\u{2013}' | '\u{2212}' }

// A longer dash joins them only if a link dials that number.
pub fn is_any_dash(c: Char) -> Bool { unicode.category(c) is :dash_punctuation or c == '\u{2212}' }

expect is_ignorable('\u{ad}') and not is_ignorable('\u{a0}') and is_space_or_ignorable('\u{a0}')
expect not is_space_or_ignorable('\u{7f}') and is_space_ignorable_or_control('\u{7f}')
expect is_short_dash('–') and not is_short_dash('—') and is_any_dash('—')
