// Makes a translated page by replacing parts of the source. Tags are always copied from the source
// page, and never from what a translator returned.
import ./labels { Labels, is_wrapped }
import ./languages { Direction, Language }
import ./memory { Memory, Pair }
import ./number_order
import ./pages { Page, Slot }
import ./passages { Code, Passage }
import ./tokens { Edit, Span, are_in_order, in_order, with_edits }
import ./writing { Writer, has_code, is_written }

pub fn rebuild(page: Page, memory: Memory, language: Language) -> Text {
  // Returning every passage untranslated gives back the original, byte for byte.
  claim if (every slot in page.sentences + page.attributes { is_untranslated(slot, memory) }) {
    result == page.html
  }

  // Otherwise each place has its own translation or today's source, and the rest is kept.
  claim if (any slot in page.sentences + page.attributes { not is_untranslated(slot, memory) }) {
    any edits: PageEdits {
      edits.labels.language == language
        and edits.are_right(page, memory)
        and edits.produce(page, result)
    }
  }

  translated = (page.sentences + page.attributes).filter_map(slot => {
    Pair { source: slot.passage, target: try new_wording(slot, memory) }
  })

  if translated.is_empty() { return page.html }

  labels = Labels {
    language,
    direction: direction_of_new_words(translated),
    source_direction: direction_of(page.passages()),
    unturned: Set.of(page.sentences.flat_map(slot => {
      target = memory.translation_of(slot.passage) else return []
      number_order.left_to_right_elements(slot, target)
    })),
  }

  PageEdits.of(page, memory, labels).applied_to(page)
}

// Whatever has come back, a translated sentence's links and phone numbers are in the page.
pub proof fn no_link_or_number_is_lost(
  page: Page,
  memory: Memory,
  language: Language,
  slot: Slot,
  code: Code,
) {
  require any each in page.sentences { identical(each, slot) }
  require slot.passage.pieces.has(:code(code))
  require not is_untranslated(slot, memory)
  claim if rebuild(page, memory, language) returns built {
    any edits: PageEdits {
      edits.are_right(page, memory) and has_code(built, page.html, slot, code, edits.tags)
    }
  }

  prove every edits: PageEdits {
    every built: Text {
      if edits.are_right(page, memory) and edits.produce(page, built) {
        has_code(built, page.html, slot, code, edits.tags)
      }
    }
  } by {
    edits_keep_code(edits, page, memory, built, slot, code)
  }
}

spec fn is_untranslated(slot: Slot, memory: Memory) -> Bool {
  if memory.accepted.get(slot.passage) is some(kept) { kept.target == slot.passage } else { true }
}

spec fn current_wording(slot: Slot, memory: Memory) -> Passage {
  if memory.accepted.get(slot.passage) is some(kept) { kept.target } else { slot.passage }
}

fn new_wording(slot: Slot, memory: Memory) -> Passage? {
  target = try memory.translation_of(slot.passage)
  if target == slot.passage { none } else { target }
}

fn direction_of(passages: [Passage]) -> Direction {
  languages.direction_of(passages.map(passage => passage.own_words()).join(""))
}

// Names that stay as they were say nothing of the translation's language.
fn direction_of_new_words(translated: [Pair]) -> Direction {
  letters = translated
    .map(pair => languages.letters_of_new_words(pair.target.shown(), pair.source.shown()))
    .join("")

  if letters.is_empty() { return direction_of(translated.map(pair => pair.target)) }
  languages.direction_of(letters)
}

// What a translated page has in place of parts of its source. Each list is in the page's order.
data PageEdits {
  labels: Labels,
  root: Text,              // An <html> tag, if the page has none.
  attributes: List<Edit>,  // The attributes that people read.
  tags: List<Edit>,        // Those, the labels, and the marks around kept line breaks.
  texts: List<Edit>,       // The sentences, including those that are kept.
}

fn PageEdits.of(page: Page, memory: Memory, labels: Labels) -> PageEdits {
  claim result.labels == labels and result.are_right(page, memory) and are_in_order(result.tags)

  writer = Writer { html: page.html, direction: labels.direction, is_utf8: page.declares_utf8() }
  attributes = in_order(attribute_edits(page, memory, writer))
  line_breaks = number_order.line_break_edits(page, labels.direction)
  tags = in_order(attributes + labels.edits(page) + line_breaks)
  text_slots = page.sentences.map(slot => (slot, false)) + page.kept.map(slot => (slot, true))
  texts = in_order(text_slots.map(((slot, is_kept)) => {
    if not is_kept and new_wording(slot, memory) is some(wording) {
      return Edit { span: slot.span, text: writer.written(slot, wording, tags) }
    }

    is_waiting = not is_kept and memory.translation_of(slot.passage) is none
    text = source_text(page, slot, is_waiting, labels, writer, attributes, tags)
    Edit { span: slot.span, text }
  }))

  PageEdits { labels, root: labels.missing_root(page), attributes, tags, texts }
}

// `attributes` and `tags` are as in PageEdits. Inside a wrapper, elements keep the source's labels.
fn source_text(
  page: Page,
  slot: Slot,
  is_waiting: Bool,
  labels: Labels,
  writer: Writer,
  attributes: [Edit],
  tags: [Edit],
) -> Text {
  proved require writer.html == page.html and are_in_order(attributes) and are_in_order(tags)
  claim is_source_text(result, page, slot, attributes)
    or is_written(result, page.html, slot, slot.passage, tags)

  match number_order.treatment_of_source(slot, labels.direction, is_waiting) {
    :copied => {
      original = slot.span.edited(page.html, attributes)
      prove is_wrapped(original, original, page)
      original
    }
    :marked => writer.written(slot, slot.passage, tags)
    :wrapped(wrapper) => labels.wrapped(slot.span.edited(page.html, attributes), page, wrapper)
    :marked_and_wrapped(wrapper) =>
      labels.wrapped(writer.written(slot, slot.passage, attributes), page, wrapper)
  }
}

fn attribute_edits(page: Page, memory: Memory, writer: Writer) -> List<Edit> {
  proved require writer.html == page.html
  claim are_right_attributes(result, page, memory)

  translated = page.attributes.filter_map(slot => {
    wording = try (new_wording(slot, memory) else source_to_mark(slot, writer.direction))
    Edit { span: slot.span, text: writer.written(slot, wording, []) }
  })

  isolated = page.kept_attributes.filter_map(slot => {
    wording = try source_to_mark(slot, writer.direction)
    Edit { span: slot.span, text: writer.written(slot, wording, []) }
  })

  translated + isolated
}

// Returns an attribute's source wording, if it has to be written out again to get its marks.
fn source_to_mark(attribute: Slot, direction: Direction) -> Passage? {
  treatment = number_order.treatment_of_source(attribute, direction, is_waiting: false)
  if treatment is :marked { attribute.passage } else { none }
}

// Each place gets its own passage's translation, or else today's source, and no other place
// changes.
spec fn PageEdits.are_right(self, page: Page, memory: Memory) -> Bool {
  @has_right_texts(page, memory)
    and are_right_attributes(@attributes, page, memory)
    and (if @labels.missing_root(page) returns root { @root == root })
    and if @labels.edits(page) returns relabeled {
      if number_order.line_break_edits(page, @labels.direction) returns line_breaks {
        is_permutation(@tags, @attributes + relabeled + line_breaks)
      }
    }
}

spec fn PageEdits.has_right_texts(self, page: Page, memory: Memory) -> Bool {
  any unsorted: List<Edit> {
    is_permutation(@texts, unsorted)
      and unsorted.size == page.sentences.size + page.kept.size
      and (every at, slot in page.sentences {
        @shows(unsorted[at], page, slot, current_wording(slot, memory))
      })
      and every at, slot in page.kept {
        @shows(unsorted[page.sentences.size + at], page, slot, slot.passage)
      }
  }
}

spec fn are_right_attributes(edits: [Edit], page: Page, memory: Memory) -> Bool {
  (every slot in page.attributes {
    is_untranslated(slot, memory) or any change in edits {
      rewrites(change, page, slot, current_wording(slot, memory), [])
    }
  })
    and every change in edits {
      (any slot in page.attributes {
        rewrites(change, page, slot, current_wording(slot, memory), [])
      }) or any slot in page.kept_attributes { rewrites(change, page, slot, slot.passage, []) }
    }
}

spec fn PageEdits.shows(self, change: Edit, page: Page, slot: Slot, passage: Passage) -> Bool {
  rewrites(change, page, slot, passage, @tags)
    or (passage == slot.passage
      and change.span == slot.span
      and is_source_text(change.text, page, slot, @attributes))
}

// It's the slot's own text, either copied or written out again, and perhaps wrapped.
spec fn is_source_text(text: [u8], page: Page, slot: Slot, attributes: [Edit]) -> Bool {
  opaque
  any original: Text {
    is_wrapped(text, original, page)
      and (original == with_edits(page.html, slot.span.start, slot.span.end, attributes)
        or is_written(original, page.html, slot, slot.passage, attributes))
  }
}

spec fn rewrites(
  change: Edit,
  page: Page,
  slot: Slot,
  passage: Passage,
  tag_edits: [Edit],
) -> Bool {
  change.span == slot.span
    and is_written(change.text, page.html, slot, passage, tag_edits)
    and is_permutation(passage.codes(), slot.passage.codes())
}

fn PageEdits.applied_to(self, page: Page) -> Text {
  proved require are_in_order(@tags)
  claim @produce(page, result)

  var output = page.html[..page.content_start] + @root
  spec opening = output
  var done = page.content_start
  for at, change in @texts {
    invariant every end: Int {
      output + with_edits(page.html, done, end, @tags)
        == opening + content_until(end, page, @texts[..at], @tags)
    }

    output.add(Span { start: done, end: change.span.start }.edited(page.html, @tags))
    output.add(change.text)
    done = change.span.end
  }

  output + Span { start: done, end: page.html.size }.edited(page.html, @tags)
}

// The output is the page with these edits and no others.
spec fn PageEdits.produce(self, page: Page, output: [u8]) -> Bool {
  doctype = page.html.bytes.first_items(page.content_start)
  output == doctype + @root + content_until(page.html.size, page, @texts, @tags)
}

spec fn content_until(end: Int, page: Page, texts: [Edit], tags: [Edit]) -> [u8] {
  last = texts.last() else return with_edits(page.html, page.content_start, end, tags)
  content_until(last.span.start, page, texts[..texts.size - 1], tags)
    + last.text
    + with_edits(page.html, last.span.end, end, tags)
}

proof fn edits_keep_code(
  edits: PageEdits,
  page: Page,
  memory: Memory,
  built: Str,
  slot: Slot,
  code: Code,
) {
  require any each in page.sentences { identical(each, slot) }
  require slot.passage.pieces.has(:code(code))
  require not is_untranslated(slot, memory)
  claim if edits.are_right(page, memory) and edits.produce(page, built) {
    has_code(built, page.html, slot, code, edits.tags)
  }

  target = current_wording(slot, memory)

  if edits.texts.first_where(each => rewrites(each, page, slot, target, edits.tags))
      is some(change) {
    prove target.codes().count_of(code) == slot.passage.codes().count_of(code)
    writing.every_code_is_written(change.text, page.html, slot, target, edits.tags, code)
    content_has_each_text(page.html.size, page, edits.texts, edits.tags, change)
  }
}

proof fn content_has_each_text(end: Int, page: Page, texts: [Edit], tags: [Edit], change: Edit) {
  require texts.has(change)
  claim every part: Text {
    if change.text.contains(part) { content_until(end, page, texts, tags).contains(part) }
  }

  last = texts[texts.size - 1]
  if last != change {
    content_has_each_text(last.span.start, page, texts[..texts.size - 1], tags, change)
  }
}
