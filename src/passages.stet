// A passage is what a translator sees: words to translate, among codes that have to come back.
import json { Json }
import unicode
import ./contacts
import ./spacing { can_follow, drops_space, is_tidy, is_tidy_so_far, with_words }
import ./tokens { Span }
import ./wording {
  Symbol, ends_in_space, read_alike, spelled, stay_alike, symbols_in, symbols_of, wording_of,
}

pub type Role =
  | open     // The start of a link or of emphasis.
  | close    // Its end, which has the same id.
  | markup   // Something whole, such as a picture or a line break.
  | contact  // A phone number or an address, or the part of one that's between two tags.
  | loose    // A stray or misnested tag, which is one of no pair.

// `text` is what the code stands for, so a passage changes when its link or its number does.
pub data Code { role: Role, id: Text, text: Text }

pub type Piece = words(Text) | code(Code)
pub data Passage { pieces: List<Piece> }

pub Passage is Json

// Joins neighboring words and tidies their spaces, so that wrapping lines anew changes nothing.
pub fn Passage.of(pieces: [Piece]) -> Passage {
  // Nothing changes but the spacing.
  claim wording_of(symbols_of(result.pieces)) == wording_of(symbols_of(pieces))
  claim open_pairs(result.pieces) == open_pairs(pieces)

  // Tidying twice is the same as once, so a passage is recognized when it comes back.
  claim is_tidy(result.pieces)
  claim if is_tidy(pieces) { result.pieces == pieces }

  // `single_line` relies on this.
  claim if pieces is [:words(_)] {
    result.pieces is [] or (result.pieces is [:words(text)] and not text.has('\n'))
  }

  var tidied = List<Piece>(), words = "", is_after_space = true
  for at, piece in pieces {
    // The output so far reads as the input does.
    invariant read_alike(symbols_of(tidied) + spelled(words), symbols_of(pieces[..at]))
    invariant if is_after_space { ends_in_space(symbols_of(pieces[..at])) }
    invariant not words.has('\n')
    invariant if pieces is [:words(_)] { tidied.is_empty() }
    invariant open_pairs(tidied) == open_pairs(pieces[..at])

    // It's tidy, and it's the input itself if that was.
    invariant is_tidy_so_far(tidied) and can_follow(tidied, words)
    invariant is_after_space == drops_space(with_words(tidied, words))
    invariant if is_tidy(pieces) { with_words(tidied, words) == pieces[..at] }

    proof spacing.is_tidy_throughout(pieces, at + 1)
    proof stay_alike(
      symbols_of(tidied) + spelled(words),
      symbols_of(pieces[..at]),
      symbols_in(piece),
    )

    match piece {
      :words(text) => {
        spec var seen = symbols_of(pieces[..at])
        for c in text.chars {
          // The same holds after each character.
          invariant not words.has('\n')
          invariant seen + spelled(_rest) == symbols_of(pieces[..at + 1])
          invariant read_alike(symbols_of(tidied) + spelled(words), seen)
          invariant if is_after_space { ends_in_space(seen) }

          invariant can_follow(tidied, words)
          invariant is_after_space == drops_space(with_words(tidied, words))
          invariant if is_tidy(pieces) {
            words + _rest == text and can_follow(tidied, text) and spacing.has_single_spaces(_rest)
          }

          proof spacing.adding_a_char(words, c)
          proof spacing.adding_a_char(words, ' ')
          proof wording.adding_a_char(symbols_of(tidied), words, seen, c)
          spec seen += [Symbol.char(Int(c))]

          if not is_space(c) { words.push_char(c) } else if not is_after_space { words.push(' ') }
          is_after_space = is_space(c)
        }
      }
      :code(code) => {
        push_words(edit tidied, replace(edit words, ""))
        tidied.push(piece)
        if code.role is :markup | :contact { is_after_space = false }
      }
    }
  }

  proof wording.trimming_keeps_wording(symbols_of(tidied), words)
  proof spacing.trimming_ends_tidily(tidied, words)
  push_words(edit tidied, words.trim_end())
  Passage { pieces: tidied }
}

pub fn single_line(text: Str) -> Text {
  claim wording_of(spelled(result)) == wording_of(spelled(text))
  claim not result.has('\n')

  Passage.of([:words(text)]).shown()
}

// This includes every character that XML can't hold.
fn is_space(c: Char) -> Bool { c <= ' ' or c is '\u{fffe}' | '\u{ffff}' }

fn push_words(edit pieces: List<Piece>, words: Str) {
  claim symbols_of(pieces) == symbols_of(old pieces) + spelled(words)
  claim pieces == with_words(old pieces, words)
  claim open_pairs(pieces) == open_pairs(old pieces)

  if not words.is_empty() { pieces.push(:words(words)) }
}

pub fn Passage.codes(self) -> List<Code> {
  // The claims about translations compare these lists, so no code may slip past them.
  claim every code: Code { result.count_of(code) == @pieces.count_of(:code(code)) }

  @pieces.filter_map(piece => if piece is :code(code) { code } else { none })
}

// The passage apart from what its codes contain. Markup and a contact are one kind of code here,
// since each is a <ph> to a translator.
pub fn Passage.shape(self) -> Passage { Passage { pieces: @pieces.map(piece => piece.shape()) } }

fn Piece.shape(self) -> Piece {
  :code(code) = self else return self
  :code(Code { role: if code.role is :contact { :markup } else { code.role }, id: "", text: "" })
}

// The ids of the pairs that are open after these pieces, or none if one is closed out of turn.
pub spec fn open_pairs(pieces: [Piece]) -> List<Text>? {
  last = pieces.last() else return some([])
  open = try open_pairs(pieces[..pieces.size - 1])
  match last {
    :code(code) if code.role is :open => open + [code.id]
    :code(code) if code.role is :close => if open.last() == code.id {
      open[..open.size - 1]
    } else {
      none
    }
    else => open
  }
}

pub spec fn Passage.is_nested(self) -> Bool { open_pairs(@pieces) is not none }

pub proof fn nests_throughout(pieces: [Piece], size: Int) {
  require 0 <= size <= pieces.size
  claim if open_pairs(pieces) is not none { open_pairs(pieces[..size]) is not none }

  if size < pieces.size { nests_throughout(pieces[..pieces.size - 1], size) }
}

// An element that starts in a passage, and the positions of the pieces that are inside it. One with
// no end tag there runs on to the passage's end.
pub data Extent { start_tag: Code, first: Size, end: Size }

pub fn Passage.extents(self) -> List<Extent> {
  // A pair is known by its id, and loose tags by their name.
  var found = List<Extent>(), open = Map<Text, List<Size>>()
  for at, piece in @pieces {
    :code(code) = piece else continue
    if code.role is :markup | :contact { continue }

    edit starts =
      open.get_or_insert(if code.role is :loose { tag_name(code.text) } else { code.id }, [])
    if not code.text.starts_with("</") {
      starts.push(found.size)
      found.push(Extent { start_tag: code, first: at + 1, end: @pieces.size })
    } else if starts.pop() is some(last) {
      found[last].end = at
    }
  }

  found
}

// Returns the elements in which no piece is wanted.
pub fn Passage.extents_without(self, is_wanted: fn(Piece) -> Bool) -> List<Extent> {
  var counts: List<Int> = [0]
  for piece in @pieces { counts.push(counts[counts.size - 1] + Int(is_wanted(piece))) }
  @extents().filter(extent => counts[extent.first] == counts[extent.end])
}

const tag_openers = ascii_set("</")
const tag_name_ends = ascii_set(" />")

pub fn tag_name(tag: Str) -> Text {
  rest = tag.trim_start_chars(tag_openers)
  rest[..rest.find_in(tag_name_ends) else rest.size].lower_ascii()
}

// Whether a link stops protecting numbers at this code, or starts to. That isn't so for every tag
// whose `tag_name` is "a": a bare <a> is passed over, and so is a tag with a slash after its name.
// Counting those would change which numbers are codes, and with that the ids of their passages.
pub fn Piece.is_edge_of_link(self) -> Bool {
  self is :code(code) and code.text.cut(' ').0.lower_ascii()[..] is "<a" | "</a" | "</a>"
}

pub fn Passage.has_letters(self) -> Bool {
  @pieces.any(piece => piece is :words(text) and text.char_list().any(unicode.is_letter))
}

// All that it takes for a copy of the passage to be accepted when it comes back.
pub spec fn Passage.is_well_formed(self) -> Bool {
  is_tidy(@pieces) and @is_nested() and @has_letters()
}

// What a reader of the page sees.
pub fn Passage.shown(self) -> Text { @pieces.map(piece => piece.shown()).join("") }

// What's shown outside the codes.
pub fn Passage.own_words(self) -> Text {
  Passage { pieces: @pieces.filter(piece => piece is :words(_)) }.shown()
}

// For messages and notes.
pub fn Passage.quoted(self) -> Text { "“{single_line(@shown())}”" }

pub fn Piece.shown(self) -> Text {
  match self {
    :words(text) => text
    :code(code) => match code.role {
      :open | :close | :loose => ""
      :markup => shown_in_markup(code.text)
      :contact => code.text
    }
  }
}

// A picture or a line break shows as a new line, so that no contact continues across it.
fn shown_in_markup(markup: Str) -> Text {
  lower = markup.lower_ascii()
  if lower.starts_with("<!") or lower.starts_with("<wbr") { return "" }
  if lower.starts_with("<svg") or lower.starts_with("<picture") { return "\n" }
  text = markup.split('<').map(part => part.cut('>').1 else "").join("")
  if text.is_empty() { "\n" } else { text }
}

// Turns each contact in the words into a code, or into several if tags divide it. `linked` has the
// parts of what's shown that are contacts because a link goes to them.
pub fn Passage.with_contacts_protected(self, linked: [Span] = []) -> Passage {
  claim symbols_of(result.pieces) == symbols_of(@pieces)
  claim open_pairs(result.pieces) == open_pairs(@pieces)
  claim if is_tidy(@pieces) { is_tidy(result.pieces) }

  found = contacts.merged(contacts.find(@shown()) + linked)
  var pieces = List<Piece>(), next = 0, start = 0, code_count = 0
  for at, piece in @pieces {
    invariant symbols_of(pieces) == symbols_of(@pieces[..at])
    invariant open_pairs(pieces) == open_pairs(@pieces[..at])
    invariant if is_tidy(@pieces) { spacing.is_as_tidy_as(pieces, @pieces[..at]) }

    proof spacing.is_tidy_throughout(@pieces, at + 1)

    end = start + piece.shown().size
    if piece is :words(text) {
      var done = 0
      for span in found[next..] {
        invariant text.is_boundary(done)
        invariant symbols_of(pieces) == symbols_of(@pieces[..at]) + spelled(text[..done])

        invariant open_pairs(pieces) == open_pairs(@pieces[..at])
        invariant if is_tidy(@pieces) {
          is_tidy_so_far(pieces)
            and can_follow(pieces, text[done..])
            and (done == 0 or not drops_space(pieces))
        }

        if span.start >= end { break }
        from = max(span.start - start, 0)
        push_words(edit pieces, text[done..from])
        proof wording.spelled_in_parts(text, done, from)
        proof spacing.parts_have_single_spaces(text, done, from)
        done = min(span.end, end) - start
        code_count += 1
        pieces.push(:code(Code { role: :contact, id: "c{code_count}", text: text[from..done] }))
        proof wording.spelled_in_parts(text, from, done)
        proof spacing.parts_have_single_spaces(text, done, text.size)
      }

      push_words(edit pieces, text[done..])
      proof wording.spelled_in_parts(text, done, text.size)
    } else {
      pieces.push(piece)
    }

    while next < found.size and found[next].end <= end { next += 1 }
    start = end
  }

  Passage { pieces }
}
