// Writes a passage as HTML, with its words escaped and its tags copied from the source page.
import ./isolation { CodeMarks, DirectionMark, WordMarks }
import ./languages { Direction }
import ./number_order
import ./pages { Slot }
import ./passages { Code, Passage, Piece }
import ./tokens { Edit, are_in_order, with_edits }

pub data Writer { html: Str, direction: Direction, is_utf8: Bool }

// Returns what replaces the slot. `tag_edits` are the page's changes to attributes.
pub fn Writer.written(self, slot: Slot, target: Passage, tag_edits: [Edit]) -> Text {
  proved require are_in_order(tag_edits)
  claim is_written(result, @html, slot, target, tag_edits)

  marks = number_order.marks_for(target, @direction)
  var parts = List<Text>()
  for at, piece in target.pieces {
    invariant parts.size == at
    invariant every done, part in parts {
      is_html_of(part, @html, slot, target.pieces[done], tag_edits)
    }

    parts.push(match piece {
      :words(text) => @written_words(text, marks.words.get(at) else WordMarks {})
      :code(code) => @written_code(slot, code, tag_edits, marks.codes.get(at) else CodeMarks {})
    })
  }

  output = parts.join("")
  if slot.setting is :attribute(name) { "{name}=\"{output}\"" } else { output }
}

fn Writer.written_words(self, text: Str, marks: WordMarks) -> Text {
  claim is_html_of_words(result, text)

  (end, start) = (marks.isolate_end else 0, marks.isolate_start else text.size)
  @escaped(text[..end])
    + mark_if(marks.isolate_end, :isolate_end)
    + @escaped(text[end..start])
    + mark_if(marks.isolate_start, :isolate_start)
    + @escaped(text[start..])
}

fn mark_if(offset: Size?, mark: DirectionMark) -> Str {
  if offset is none { "" } else { mark.html }
}

fn Writer.written_code(self, slot: Slot, code: Code, tag_edits: [Edit], marks: CodeMarks) -> Text {
  proved require are_in_order(tag_edits)
  claim is_html_of(result, @html, slot, :code(code), tag_edits)

  bare = if code.role is :contact {
    @escaped(code.text)
  } else {
    tag = slot.tags.get(code) else panic("a translation has only its source's codes")
    tag.edited(@html, tag_edits)
  }

  marked = marks.before.html + bare + marks.after.html
  prove is_html_of_code(bare, @html, slot, code, tag_edits) and is_between_marks(marked, bare)
  marked
}

// The text is each of the passage's pieces in turn, with nothing added but marks of direction.
pub spec fn is_written(
  text: [u8],
  html: Str,
  slot: Slot,
  passage: Passage,
  tag_edits: [Edit],
) -> Bool {
  opaque
  any parts: List<Text> {
    parts.size == passage.pieces.size
      and (every at, part in parts { is_html_of(part, html, slot, passage.pieces[at], tag_edits) })
      and text
        == if slot.setting is :attribute(name) {
          name + "=\"" + parts.join("") + "\""
        } else {
          parts.join("")
        }
  }
}

spec fn is_html_of(text: [u8], html: Str, slot: Slot, piece: Piece, tag_edits: [Edit]) -> Bool {
  match piece {
    :words(words) => is_html_of_words(text, words)
    :code(code) => any bare: Text {
      is_html_of_code(bare, html, slot, code, tag_edits) and is_between_marks(text, bare)
    }
  }
}

spec fn is_between_marks(text: [u8], bare: [u8]) -> Bool {
  any marks: CodeMarks { text == marks.before.html + bare + marks.after.html }
}

// All of the words are there, escaped.
spec fn is_html_of_words(text: [u8], words: Str) -> Bool {
  opaque
  any marks: WordMarks {
    any is_utf8: Bool {
      end = marks.isolate_end else 0
      start = marks.isolate_start else words.size
      end <= start <= words.size
        and words.is_boundary(end)
        and words.is_boundary(start)
        and text
          == references(words[..end], is_utf8)
            + (if marks.isolate_end is none { "" } else { DirectionMark.isolate_end.html })
            + references(words[end..start], is_utf8)
            + (if marks.isolate_start is none { "" } else { DirectionMark.isolate_start.html })
            + references(words[start..], is_utf8)
    }
  }
}

// A tag is the source page's own, and a contact is escaped.
spec fn is_html_of_code(text: [u8], html: Str, slot: Slot, code: Code, tag_edits: [Edit]) -> Bool {
  if code.role is :contact { return is_escaped(text, code.text) }
  slot.tags.get(code) is some(tag) and text == with_edits(html, tag.start, tag.end, tag_edits)
}

pub spec fn has_code(text: [u8], html: Str, slot: Slot, code: Code, tag_edits: [Edit]) -> Bool {
  any part: Text {
    is_html_of_code(part, html, slot, code, tag_edits) and text.contains(part)
  }
}

pub proof fn every_code_is_written(
  text: Str,
  html: Str,
  slot: Slot,
  passage: Passage,
  tag_edits: [Edit],
  code: Code,
) {
  require is_written(text, html, slot, passage, tag_edits), passage.pieces.has(:code(code))
  claim has_code(text, html, slot, code, tag_edits)

  prove every parts: List<Text> {
    every part in parts {
      every bare: Text {
        if part.contains(bare) { parts.join("").contains(bare) }
      }
    }
  } by {
    joined_has_each(parts)
  }
}

proof fn joined_has_each(parts: [Text]) {
  claim every part in parts {
    every bare: Text {
      if part.contains(bare) { parts.join("").contains(bare) }
    }
  }

  if parts.size > 0 { joined_has_each(parts[..parts.size - 1]) }
}

// A page that doesn't say that it's UTF-8 gets character references, which work in any encoding.
fn Writer.escaped(self, text: Str) -> Text {
  claim result == references(text, @is_utf8)

  // Nothing that a translator types can start a tag, or end an attribute.
  claim every byte in result.bytes { byte is not '<' | '>' | '"' }

  var output = ""
  for c in text.chars {
    invariant output + references(_rest, @is_utf8) == references(text, @is_utf8)

    match c {
      '&' => output.add("&amp;")
      '<' => output.add("&lt;")
      '>' => output.add("&gt;")
      '"' => output.add("&quot;")
      else => if c > '~' and not @is_utf8 { output.add("&#{Int(c)};") } else { output.push_char(c) }
    }
  }

  output
}

spec fn is_escaped(html: [u8], text: Str) -> Bool {
  any is_utf8: Bool { html == references(text, is_utf8) }
}

spec fn references(text: Str, is_utf8: Bool) -> [u8] {
  text.chars.remaining().flat_map(c => reference(c, is_utf8))
}

spec fn reference(c: Char, is_utf8: Bool) -> [u8] {
  match c {
    '&' => "&amp;"
    '<' => "&lt;"
    '>' => "&gt;"
    '"' => "&quot;"
    else => if c <= '~' or is_utf8 { "{c}" } else { "&#{Int(c)};" }
  }
}
