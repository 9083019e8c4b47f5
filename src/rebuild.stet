// Makes a translated page by replacing parts of the source. Tags are always copied from the source
// page, and never from what a translator returned.
import ./labels { Labels }
import ./languages { Direction, Language }
import ./memory { Memory }
import ./pages { Page, Slot }
import ./passages { Passage, Piece }
import ./tokens { Edit, Span, are_in_order, with_edits }

pub fn rebuild(page: Page, memory: Memory, language: Language) -> Text {
  // Returning every passage untranslated gives back the original, byte for byte.
  claim if (every slot in page.sentences + page.attributes { is_untranslated(slot, memory) }) {
    result == page.html
  }

  targets = (page.sentences + page.attributes).filter_map(slot => new_wording(slot, memory))
  if targets.is_empty() { return page.html }

  labels = Labels {
    language,
    direction: direction_of(targets),
    source_direction: direction_of(page.passages()),
  }

  translated(page, memory, labels)
}

spec fn is_untranslated(slot: Slot, memory: Memory) -> Bool {
  if memory.accepted.get(slot.passage) is some(kept) { kept.target == slot.passage } else { true }
}

fn new_wording(slot: Slot, memory: Memory) -> Passage? {
  target = try memory.translation_of(slot.passage)
  if target == slot.passage { none } else { target }
}

fn direction_of(passages: [Passage]) -> Direction {
  words = passages.flat_map(passage => passage.pieces.filter(piece => piece is :words(_)))
  languages.direction_of(Passage { pieces: words }.shown())
}

fn translated(page: Page, memory: Memory, labels: Labels) -> Text {
  writer = Writer { html: page.html, direction: labels.direction, is_utf8: page.declares_utf8() }
  attribute_edits = page.attributes
    .filter_map(slot => {
      Edit { span: slot.span, text: writer.written(slot, try writer.wording(slot, memory), []) }
    })
    .sorted_by(change => change.span.start)

  tag_edits = (attribute_edits + labels.edits(page)).sorted_by(change => change.span.start)
  text_slots = page.sentences.map(slot => (slot, false)) + page.kept.map(slot => (slot, true))

  var output = page.html[..page.content_start] + labels.missing_root(page)
  var done = page.content_start
  for (slot, is_kept) in text_slots.sorted_by(each => each.0.span.start) {
    output.add(Span { start: done, end: slot.span.start }.edited(page.html, tag_edits))
    done = slot.span.end
    if writer.wording(slot, memory, is_kept) is some(wording) {
      output.add(writer.written(slot, wording, tag_edits))
      continue
    }

    original = slot.span.edited(page.html, attribute_edits)
    is_waiting = not is_kept and memory.translation_of(slot.passage) is none
    output.add(
      if slot.setting is :markup { labels.marked(original, page, is_waiting) } else { original }
    )
  }

  output + Span { start: done, end: page.html.size }.edited(page.html, tag_edits)
}

// In a right-to-left line, "020 7946 0000" shows as "0000 7946 020" unless it's between these.
const left_to_right_isolate = "&#x2066;"
const end_of_isolate = "&#x2069;"

data Writer { html: Str, direction: Direction, is_utf8: Bool }

// Returns what to write for a slot, or none to copy it from the source. Source wording is written
// out where no tag could mark its direction, so that its phone numbers get isolated.
fn Writer.wording(self, slot: Slot, memory: Memory, is_kept: Bool = false) -> Passage? {
  if not is_kept and new_wording(slot, memory) is some(target) { return target }
  if @direction is :rtl and slot.setting is not :markup { slot.passage } else { none }
}

// Returns what replaces the slot. `tag_edits` are the page's changes to attributes.
fn Writer.written(self, slot: Slot, target: Passage, tag_edits: [Edit]) -> Text {
  proved require are_in_order(tag_edits)
  claim is_written(result, @html, slot, target, tag_edits)

  var parts = List<Text>()
  for at, piece in target.pieces {
    invariant parts.size == at
    invariant every done, part in parts {
      is_html_of(part, @html, slot, target.pieces[done], tag_edits)
    }

    if piece is :code(code) and code.role is not :contact {
      tag = slot.tags.get(code) else panic("a translation has only its source's codes")
      parts.push(tag.edited(@html, tag_edits))
    } else {
      parts.push(@escaped(piece.shown()))
    }
  }

  if @direction is :rtl or languages.can_reverse_numbers(target.shown()) {
    isolate_protected_text(target.pieces, edit parts)
  }

  output = parts.join("")
  if slot.setting is :attribute(name) { "{name}=\"{output}\"" } else { output }
}

// The text is each of the passage's pieces in turn, with nothing added but isolates.
spec fn is_written(text: [u8], html: Str, slot: Slot, passage: Passage, tag_edits: [Edit]) -> Bool {
  opaque
  any parts: List<Text> {
    parts.size == passage.pieces.size
      and (every at, part in parts {
        any bare: Text {
          is_isolated(part, bare) and is_html_of(bare, html, slot, passage.pieces[at], tag_edits)
        }
      })
      and text
        == if slot.setting is :attribute(name) {
          name + "=\"" + parts.join("") + "\""
        } else {
          parts.join("")
        }
  }
}

// A tag is the source page's own. Words and contacts are escaped.
spec fn is_html_of(text: [u8], html: Str, slot: Slot, piece: Piece, tag_edits: [Edit]) -> Bool {
  match piece {
    :words(words) => is_escaped(text, words)
    :code(code) if code.role is :contact => is_escaped(text, code.text)
    :code(code) =>
      slot.tags.get(code) is some(tag) and text == with_edits(html, tag.start, tag.end, tag_edits)
  }
}

spec fn is_isolated(text: [u8], bare: [u8]) -> Bool {
  text == bare
    or text == left_to_right_isolate + bare
    or text == bare + end_of_isolate
    or text == left_to_right_isolate + bare + end_of_isolate
}

// `parts` has the HTML of each piece. A number that tags divide is isolated as a whole.
fn isolate_protected_text(pieces: [Piece], edit parts: [Text]) {
  claim every at, part in parts { is_isolated(part, (old parts)[at]) }

  var last_isolated: Size? = none
  for at, piece in pieces {
    invariant every each, part in parts {
      is_isolated(part, (old parts)[each]) and (each < at or part == (old parts)[each])
    }

    invariant if last_isolated is some(last) {
      last < at
        and if last < parts.size {
          parts[last] == (old parts)[last]
            or parts[last] == left_to_right_isolate + (old parts)[last]
        }
    }

    shown = piece.shown()
    if piece is :code(_) and not shown.is_blank() {
      if last_isolated is none { parts[at].insert(0, left_to_right_isolate) }
      last_isolated = at
    } else if not shown.is_empty() and last_isolated.take() is some(last) {
      parts[last].add(end_of_isolate)
    }
  }

  if last_isolated is some(last) { parts[last].add(end_of_isolate) }
}

// A page that doesn't say that it's UTF-8 gets character references, which work in any encoding.
fn Writer.escaped(self, text: Str) -> Text {
  claim is_escaped(result, text)

  // Nothing that a translator types can start a tag, or end an attribute.
  claim every byte in result.bytes { byte is not '<' | '>' | '"' }

  var output = ""
  for c in text.chars {
    invariant output + references(_rest, @is_utf8) == references(text, @is_utf8)
    invariant every byte in output.bytes { byte is not '<' | '>' | '"' }

    match c {
      '&' => output.add("&amp;")
      '<' => output.add("&lt;")
      '>' => output.add("&gt;")
      '"' => output.add("&quot;")
      else => if c > '~' and not @is_utf8 { output.add("&#{Int(c)};") } else { output.push_char(c) }
    }
  }

  output
}

spec fn is_escaped(html: [u8], text: Str) -> Bool {
  any is_utf8: Bool { html == references(text, is_utf8) }
}

spec fn references(text: Str, is_utf8: Bool) -> [u8] {
  text.chars.remaining().flat_map(c => reference(c, is_utf8))
}

spec fn reference(c: Char, is_utf8: Bool) -> [u8] {
  match c {
    '&' => "&amp;"
    '<' => "&lt;"
    '>' => "&gt;"
    '"' => "&quot;"
    else => if c <= '~' or is_utf8 { "{c}" } else { "&#{Int(c)};" }
  }
}
