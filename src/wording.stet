// What a passage says, apart from its spacing. Only claims use this.
import ./passages { Piece }

pub spec type Symbol =
  | char(Int)
  | tag(List<SpacedSymbol>)     // Either end of a link or of emphasis, as it's written.
  | markup(List<SpacedSymbol>)  // Something whole, such as a picture.

// "No where" isn't "nowhere", so it matters whether there's a space, though not how many there are.
pub spec data SpacedSymbol { symbol: Symbol, starts_word: Bool }

pub spec fn wording_of(symbols: [Symbol]) -> [SpacedSymbol] {
  last = symbols.last() else return []
  before = symbols[..symbols.size - 1]
  if is_space(last) { return wording_of(before) }
  wording_of(before) + [SpacedSymbol { symbol: last, starts_word: ends_in_space(before) }]
}

// A tag takes no room, so a space before it counts for the word after it.
pub spec fn ends_in_space(symbols: [Symbol]) -> Bool {
  last = symbols.last() else return true
  if last is :tag(_) { ends_in_space(symbols[..symbols.size - 1]) } else { is_space(last) }
}

pub spec fn is_space(symbol: Symbol) -> Bool {
  symbol is :char(c) and (c <= 0x20 or c == 0xfffe or c == 0xffff)
}

pub spec fn spelled(text: [u8]) -> [Symbol] { utf8_chars(text).map(c => Symbol.char(c)) }

pub spec fn symbols_of(pieces: [Piece]) -> [Symbol] { pieces.flat_map(piece => symbols_in(piece)) }

pub spec fn symbols_in(piece: Piece) -> [Symbol] {
  match piece {
    :words(text) => spelled(text)
    :code(code) => match code.role {
      :open | :close | :loose => [Symbol.tag(wording_of(spelled(code.text)))]
      :markup => [Symbol.markup(wording_of(spelled(code.text)))]
      :contact => spelled(code.text)
    }
  }
}

// The two have the same wording, whatever is added to both.
pub spec fn read_alike(a: [Symbol], b: [Symbol]) -> Bool {
  wording_of(a) == wording_of(b) and ends_in_space(a) == ends_in_space(b)
}

pub proof fn stay_alike(a: [Symbol], b: [Symbol], added: [Symbol]) {
  require read_alike(a, b)
  claim read_alike(a + added, b + added)

  if added.size > 0 { stay_alike(a, b, added[..added.size - 1]) }
}

pub proof fn spelled_in_parts(text: Str, middle: Int, end: Int) {
  require 0 <= middle <= end <= text.size, text.is_boundary(middle), text.is_boundary(end)
  claim spelled(text[..end]) == spelled(text[..middle]) + spelled(text[middle..end])

  utf8_chars_cut(text[..end], middle)
}

pub proof fn adding_a_char(before: [Symbol], words: Str, seen: [Symbol], c: Char) {
  require read_alike(before + spelled(words), seen)

  spec symbol = Symbol.char(Int(c))
  claim read_alike(before + spelled("{words}{c}"), seen + [symbol])
  claim ends_in_space(seen + [symbol]) == is_space(symbol)
  claim if is_space(symbol) { read_alike(before + spelled("{words} "), seen + [symbol]) }
  claim if is_space(symbol) and ends_in_space(seen) {
    read_alike(before + spelled(words), seen + [symbol])
  }

  utf8_push(words, Int(c))
  prove spelled("{words} ") == spelled(words) + [Symbol.char(0x20)]
}

pub proof fn trimming_keeps_wording(before: [Symbol], words: Str) {
  claim wording_of(before + spelled(words.trim_end())) == wording_of(before + spelled(words))

  spaces_say_nothing(before, words, words.trim_end().size)
}

proof fn spaces_say_nothing(before: [Symbol], words: [u8], size: Int) {
  require is_utf8(words),
    0 <= size <= words.size,
    every at in size..words.size { words[at] <= 0x20 }
  claim wording_of(before + spelled(words[..size])) == wording_of(before + spelled(words))

  last = words.size - 1
  if size <= last {
    utf8_chars_cut(words, last)
    spaces_say_nothing(before, words[..last], size)
  }
}
