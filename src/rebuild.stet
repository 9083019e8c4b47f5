// Makes a translated page by replacing parts of the source. Tags are always copied from the source
// page, and never from what a translator returned.
import ./labels { Labels }
import ./languages { Direction, Language }
import ./memory { Memory }
import ./pages { Page, Slot }
import ./passages { Passage, Piece }
import ./tokens { Edit, Span }

pub fn rebuild(page: Page, memory: Memory, language: Language) -> Text {
  // Returning every passage untranslated gives back the original, byte for byte.
  claim if (every slot in page.sentences + page.attributes { is_untranslated(slot, memory) }) {
    result == page.html
  }

  targets = (page.sentences + page.attributes).filter_map(slot => new_wording(slot, memory))
  if targets.is_empty() { return page.html }

  labels = Labels {
    language,
    direction: direction_of(targets),
    source_direction: direction_of(page.passages()),
  }

  translated(page, memory, labels)
}

spec fn is_untranslated(slot: Slot, memory: Memory) -> Bool {
  if memory.accepted.get(slot.passage) is some(kept) { kept.target == slot.passage } else { true }
}

fn new_wording(slot: Slot, memory: Memory) -> Passage? {
  target = try memory.translation_of(slot.passage)
  if target == slot.passage { none } else { target }
}

fn direction_of(passages: [Passage]) -> Direction {
  words = passages.flat_map(passage => passage.pieces.filter(piece => piece is :words(_)))
  languages.direction_of(Passage { pieces: words }.shown())
}

fn translated(page: Page, memory: Memory, labels: Labels) -> Text {
  writer = Writer { html: page.html, direction: labels.direction, is_utf8: page.declares_utf8() }
  attribute_edits = page.attributes.filter_map(slot => {
    Edit { span: slot.span, text: writer.written(slot, try writer.wording(slot, memory), []) }
  })

  tag_edits = (attribute_edits + labels.edits(page)).sorted_by(change => change.span.start)
  text_slots = page.sentences.map(slot => (slot, false)) + page.kept.map(slot => (slot, true))

  var output = page.html[..page.content_start] + labels.missing_root(page)
  var done = page.content_start
  for (slot, is_kept) in text_slots.sorted_by(each => each.0.span.start) {
    output.add(Span { start: done, end: slot.span.start }.edited(page.html, tag_edits))
    done = slot.span.end
    if writer.wording(slot, memory, is_kept) is some(wording) {
      output.add(writer.written(slot, wording, tag_edits))
      continue
    }

    original = slot.span.edited(page.html, attribute_edits)
    is_waiting = not is_kept and memory.translation_of(slot.passage) is none
    output.add(
      if slot.setting is :markup { labels.marked(original, page, is_waiting) } else { original }
    )
  }

  output + Span { start: done, end: page.html.size }.edited(page.html, tag_edits)
}

// In a right-to-left line, "020 7946 0000" shows as "0000 7946 020" unless it's between these.
const left_to_right_isolate = "&#x2066;"
const end_of_isolate = "&#x2069;"

data Writer { html: Str, direction: Direction, is_utf8: Bool }

// Returns what to write for a slot, or none to copy it from the source. Source wording is written
// out where no tag could mark its direction, so that its phone numbers get isolated.
fn Writer.wording(self, slot: Slot, memory: Memory, is_kept: Bool = false) -> Passage? {
  if not is_kept and new_wording(slot, memory) is some(target) { return target }
  if @direction is :rtl and slot.setting is not :markup { slot.passage } else { none }
}

// Returns what replaces the slot. `tag_edits` are the page's changes to attributes.
fn Writer.written(self, slot: Slot, target: Passage, tag_edits: [Edit]) -> Text {
  var parts = List<Text>()
  for piece in target.pieces {
    if piece is :code(code) and code.role is not :contact {
      tag = slot.tags.get(code) else panic("a translation has only its source's codes")
      parts.push(tag.edited(@html, tag_edits))
    } else {
      parts.push(@escaped(piece.shown()))
    }
  }

  if @direction is :rtl or languages.can_reverse_numbers(target.shown()) {
    isolate_protected_text(target.pieces, edit parts)
  }

  output = parts.join("")
  if slot.setting is :attribute(name) { "{name}=\"{output}\"" } else { output }
}

// `parts` has the HTML of each piece. A number that tags divide is isolated as a whole.
fn isolate_protected_text(pieces: [Piece], edit parts: [Text]) {
  var last_isolated: Size? = none
  for at, piece in pieces {
    shown = piece.shown()
    if piece is :code(_) and not shown.is_blank() {
      if last_isolated is none { parts[at].insert(0, left_to_right_isolate) }
      last_isolated = at
    } else if not shown.is_empty() and last_isolated.take() is some(last) {
      parts[last].add(end_of_isolate)
    }
  }

  if last_isolated is some(last) { parts[last].add(end_of_isolate) }
}

// A page that doesn't say that it's UTF-8 gets character references, which work in any encoding.
fn Writer.escaped(self, text: Str) -> Text {
  var output = ""
  for c in text.chars {
    match c {
      '&' => output.add("&amp;")
      '<' => output.add("&lt;")
      '>' => output.add("&gt;")
      '"' => output.add("&quot;")
      else => if c > '~' and not @is_utf8 { output.add("&#{Int(c)};") } else { output.push_char(c) }
    }
  }

  output
}
