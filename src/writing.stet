// Writes a passage as HTML, with its words escaped and its tags copied from the source page.
import ./languages { Direction }
import ./pages { Slot }
import ./passages { Passage, Piece }
import ./tokens { Edit, are_in_order, with_edits }

// In a right-to-left line, "020 7946 0000" shows as "0000 7946 020" unless it's between these.
const left_to_right_isolate = "&#x2066;"
const end_of_isolate = "&#x2069;"

pub data Writer { html: Str, direction: Direction, is_utf8: Bool }

// Returns what replaces the slot. `tag_edits` are the page's changes to attributes.
pub fn Writer.written(self, slot: Slot, target: Passage, tag_edits: [Edit]) -> Text {
  proved require are_in_order(tag_edits)
  claim is_written(result, @html, slot, target, tag_edits)

  var parts = List<Text>()
  for at, piece in target.pieces {
    invariant parts.size == at
    invariant every done, part in parts {
      is_html_of(part, @html, slot, target.pieces[done], tag_edits)
    }

    if piece is :code(code) and code.role is not :contact {
      tag = slot.tags.get(code) else panic("a translation has only its source's codes")
      parts.push(tag.edited(@html, tag_edits))
    } else {
      parts.push(@escaped(piece.shown()))
    }
  }

  if @direction is :rtl or languages.can_reverse_numbers(target.shown()) {
    isolate_protected_text(target.pieces, edit parts)
  }

  output = parts.join("")
  if slot.setting is :attribute(name) { "{name}=\"{output}\"" } else { output }
}

// The text is each of the passage's pieces in turn, with nothing added but isolates.
pub spec fn is_written(
  text: [u8],
  html: Str,
  slot: Slot,
  passage: Passage,
  tag_edits: [Edit],
) -> Bool {
  opaque
  any parts: List<Text> {
    parts.size == passage.pieces.size
      and (every at, part in parts {
        any bare: Text {
          is_isolated(part, bare) and is_html_of(bare, html, slot, passage.pieces[at], tag_edits)
        }
      })
      and text
        == if slot.setting is :attribute(name) {
          name + "=\"" + parts.join("") + "\""
        } else {
          parts.join("")
        }
  }
}

// A tag is the source page's own. Words and contacts are escaped.
spec fn is_html_of(text: [u8], html: Str, slot: Slot, piece: Piece, tag_edits: [Edit]) -> Bool {
  match piece {
    :words(words) => is_escaped(text, words)
    :code(code) if code.role is :contact => is_escaped(text, code.text)
    :code(code) =>
      slot.tags.get(code) is some(tag) and text == with_edits(html, tag.start, tag.end, tag_edits)
  }
}

pub spec fn has_piece(text: [u8], html: Str, slot: Slot, piece: Piece, tag_edits: [Edit]) -> Bool {
  any part: Text {
    is_html_of(part, html, slot, piece, tag_edits) and text.contains(part)
  }
}

pub proof fn every_piece_is_written(
  text: Str,
  html: Str,
  slot: Slot,
  passage: Passage,
  tag_edits: [Edit],
  piece: Piece,
) {
  require is_written(text, html, slot, passage, tag_edits), passage.pieces.has(piece)
  claim has_piece(text, html, slot, piece, tag_edits)

  prove every parts: List<Text> {
    every part in parts {
      every bare: Text {
        if is_isolated(part, bare) { parts.join("").contains(bare) }
      }
    }
  } by {
    joined_has_each(parts)
  }
}

proof fn joined_has_each(parts: [Text]) {
  claim every part in parts {
    every bare: Text {
      if is_isolated(part, bare) { parts.join("").contains(bare) }
    }
  }

  if parts.size > 0 { joined_has_each(parts[..parts.size - 1]) }
}

spec fn is_isolated(text: [u8], bare: [u8]) -> Bool {
  text == bare
    or text == left_to_right_isolate + bare
    or text == bare + end_of_isolate
    or text == left_to_right_isolate + bare + end_of_isolate
}

// `parts` has the HTML of each piece. A number that tags divide is isolated as a whole.
fn isolate_protected_text(pieces: [Piece], edit parts: [Text]) {
  claim every at, part in parts { is_isolated(part, (old parts)[at]) }

  var last_isolated: Size? = none
  for at, piece in pieces {
    invariant every each, part in parts {
      is_isolated(part, (old parts)[each]) and (each < at or part == (old parts)[each])
    }

    invariant if last_isolated is some(last) {
      last < at
        and if last < parts.size {
          parts[last] == (old parts)[last]
            or parts[last] == left_to_right_isolate + (old parts)[last]
        }
    }

    shown = piece.shown()
    if piece is :code(_) and not shown.is_blank() {
      if last_isolated is none { parts[at].insert(0, left_to_right_isolate) }
      last_isolated = at
    } else if not shown.is_empty() and last_isolated.take() is some(last) {
      parts[last].add(end_of_isolate)
    }
  }

  if last_isolated is some(last) { parts[last].add(end_of_isolate) }
}

// A page that doesn't say that it's UTF-8 gets character references, which work in any encoding.
fn Writer.escaped(self, text: Str) -> Text {
  claim is_escaped(result, text)

  // Nothing that a translator types can start a tag, or end an attribute.
  claim every byte in result.bytes { byte is not '<' | '>' | '"' }

  var output = ""
  for c in text.chars {
    invariant output + references(_rest, @is_utf8) == references(text, @is_utf8)

    match c {
      '&' => output.add("&amp;")
      '<' => output.add("&lt;")
      '>' => output.add("&gt;")
      '"' => output.add("&quot;")
      else => if c > '~' and not @is_utf8 { output.add("&#{Int(c)};") } else { output.push_char(c) }
    }
  }

  output
}

spec fn is_escaped(html: [u8], text: Str) -> Bool {
  any is_utf8: Bool { html == references(text, is_utf8) }
}

spec fn references(text: Str, is_utf8: Bool) -> [u8] {
  text.chars.remaining().flat_map(c => reference(c, is_utf8))
}

spec fn reference(c: Char, is_utf8: Bool) -> [u8] {
  match c {
    '&' => "&amp;"
    '<' => "&lt;"
    '>' => "&gt;"
    '"' => "&quot;"
    else => if c <= '~' or is_utf8 { "{c}" } else { "&#{Int(c)};" }
  }
}
