// Makes a translated page by replacing parts of the source. Tags are always copied from the source
// page, and never from what a translator returned.
import ./memory { Memory }
import ./pages { Page, Slot }
import ./passages { Passage }
import ./tokens { Span }

pub fn rebuild(page: Page, memory: Memory) -> Text {
  // Returning every passage untranslated gives back the original, byte for byte.
  claim if (every slot in page.sentences + page.attributes { is_untranslated(slot, memory) }) {
    result == page.html
  }

  targets = (page.sentences + page.attributes).filter_map(slot => new_wording(slot, memory))
  if targets.is_empty() { return page.html }

  writer = Writer { html: page.html }
  attributes = page.attributes.filter_map(slot => {
    Edit { span: slot.span, text: writer.written(slot, try new_wording(slot, memory), []) }
  })

  var output = "", done = 0
  for slot in page.sentences {
    target = new_wording(slot, memory) else continue
    output.add(edited(page.html, Span { start: done, end: slot.span.start }, attributes))
    output.add(writer.written(slot, target, attributes))
    done = slot.span.end
  }

  output + edited(page.html, Span { start: done, end: page.html.size }, attributes)
}

spec fn is_untranslated(slot: Slot, memory: Memory) -> Bool {
  if memory.accepted.get(slot.passage) is some(kept) { kept.target == slot.passage } else { true }
}

fn new_wording(slot: Slot, memory: Memory) -> Passage? {
  target = try memory.translation_of(slot.passage)
  if target == slot.passage { none } else { target }
}

data Edit { span: Span, text: Text }

// Returns a part of the page, with the edits that fall inside it. They have to be in order.
fn edited(html: Str, part: Span, edits: [Edit]) -> Text {
  var output = "", done = part.start
  for change in edits[edits.partition_point(each => each.span.start < part.start)..] {
    if change.span.end > part.end { break }
    output.add(html[done..change.span.start])
    output.add(change.text)
    done = change.span.end
  }

  output + html[done..part.end]
}

data Writer { html: Str }

// Returns what replaces the slot. `tag_edits` are the page's changes to attributes.
fn Writer.written(self, slot: Slot, target: Passage, tag_edits: [Edit]) -> Text {
  var output = ""
  for piece in target.pieces {
    if piece is :code(code) and code.role is not :contact {
      tag = slot.tags.get(code) else panic("a translation has only its source's codes")
      output.add(edited(@html, tag, tag_edits))
    } else {
      output.add(@escaped(piece.shown()))
    }
  }

  if slot.setting is :attribute(name) { "{name}=\"{output}\"" } else { output }
}

fn Writer.escaped(self, text: Str) -> Text {
  var output = ""
  for c in text.chars {
    match c {
      '&' => output.add("&amp;")
      '<' => output.add("&lt;")
      '>' => output.add("&gt;")
      '"' => output.add("&quot;")
      else => output.push_char(c)
    }
  }

  output
}
