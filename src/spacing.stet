// What it is for a passage's spaces to be tidy already. Only claims use this.
import ./passages { Piece }

pub spec fn is_tidy(pieces: [Piece]) -> Bool {
  is_tidy_so_far(pieces) and not (pieces.last() is some(:words(text)) and text.bytes.last() == ' ')
}

pub spec fn is_tidy_so_far(pieces: [Piece]) -> Bool {
  last = pieces.last() else return true
  before = pieces[..pieces.size - 1]
  is_tidy_so_far(before) and if last is :words(text) { text.size > 0 and can_follow(before, text) }
}

// These words can be added to the pieces as they are.
pub spec fn can_follow(pieces: [Piece], words: [u8]) -> Bool {
  pieces.last() is not some(:words(_))
    and has_single_spaces(words)
    and not (words.first() == ' ' and drops_space(pieces))
}

pub spec fn has_single_spaces(words: [u8]) -> Bool {
  (every c in utf8_chars(words) { c >= 0x20 and c != 0xfffe and c != 0xffff })
    and (every byte in words { byte >= ' ' })
    and every at in 1..words.size { words[at - 1] != ' ' or words[at] != ' ' }
}

// A space that came next wouldn't show.
pub spec fn drops_space(pieces: [Piece]) -> Bool {
  match pieces.last() {
    none => true
    some(:words(text)) => text.bytes.last() == ' '
    some(:code(code)) =>
      code.role is :open | :close | :loose and drops_space(pieces[..pieces.size - 1])
  }
}

// Whatever may come after `other` may come after `pieces`.
pub spec fn is_as_tidy_as(pieces: [Piece], other: [Piece]) -> Bool {
  is_tidy_so_far(pieces)
    and (not drops_space(pieces) or drops_space(other))
    and (pieces.last() is not some(:words(_)) or other.last() is some(:words(_)))
}

pub spec fn with_words(pieces: [Piece], words: Str) -> [Piece] {
  if words.is_empty() { pieces } else { pieces + [Piece.words(words)] }
}

pub proof fn is_tidy_throughout(pieces: [Piece], size: Int) {
  require 0 <= size <= pieces.size
  claim if is_tidy_so_far(pieces) { is_tidy_so_far(pieces[..size]) }

  if size < pieces.size { is_tidy_throughout(pieces[..pieces.size - 1], size) }
}

pub proof fn parts_have_single_spaces(words: Str, start: Int, end: Int) {
  require 0 <= start <= end <= words.size, words.is_boundary(start), words.is_boundary(end)
  claim if has_single_spaces(words) { has_single_spaces(words[start..end]) }

  utf8_chars_cut(words, end)
  utf8_chars_cut(words[..end], start)
}

pub proof fn adding_a_char(words: Str, c: Char) {
  spec longer = "{words}{c}".bytes
  claim (longer.last() == ' ') == (c == ' ') and (longer[words.size] == ' ') == (c == ' ')
  claim if has_single_spaces(words) and c >= ' ' and c is not '\u{fffe}' | '\u{ffff}' {
    (c == ' ' and words.bytes.last() == ' ') or has_single_spaces(longer)
  }

  utf8_push(words, Int(c))
}

pub proof fn trimming_ends_tidily(pieces: [Piece], words: Str) {
  require is_tidy_so_far(pieces), can_follow(pieces, words)
  claim is_tidy(with_words(pieces, words.trim_end()))

  parts_have_single_spaces(words, 0, words.trim_end().size)
}
