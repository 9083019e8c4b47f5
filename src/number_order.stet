// Decides what a translated page needs so that its numbers read as they do in the leaflet. Among
// right-to-left letters, "020 7946 0000" would otherwise show as "0000 7946 020".
//
// There are two means. Invisible marks can isolate each number, wherever text is written out, and
// isolation.stet says where they go. Or a wrapper element can give a whole sentence its direction,
// and then its HTML can be copied as it is. They're used like this:
//
//   A translation is written out, with marks if it needs them.            marks_for
//   Source wording gets a wrapper, or marks where that won't do.          treatment_of_source
//   Marks go around a kept element, so its line breaks need their own.    line_break_edits
//   An element such as <bdo dir="ltr"> mustn't turn round with the page.  left_to_right_elements
//
// rebuild.stet and writing.stet carry out what's decided here.
import ./isolation { DirectionMark, PassageMarks }
import ./languages { Direction }
import ./outline { Node }
import ./pages { Page, Slot }
import ./passages { Code, Passage, Piece }
import ./tokens { Edit, Span }

// What a sentence has that could end an isolate or a wrapper early.
pub data Obstacles {
  kept_breaks: List<Span> = [],      // The line breaks inside the codes that show kept text.
  unpaired_tags: Set<Text> = Set(),  // The names of its loose tags and kept runs, even in codes.
}

// `tags` says where each of the sentence's codes came from.
pub fn Obstacles.of(sentence: [Node], tags: Map<Code, Span>) -> Obstacles {
  var found = Obstacles {}, breaks = List<Span>()
  for node in sentence {
    if node.token.is_line_break() { breaks.push(node.token.span) }
    if node.is_loose() or node.role is :kept_run_start(_) {
      found.unpaired_tags.add(node.token.text)
    }
  }

  for code, span in tags {
    first = breaks.partition_point(each => each.start <= span.start)
    end = breaks.partition_point(each => each.start < span.end)
    if first < end and not Piece.code(code).shown().is_blank() {
      found.kept_breaks.extend(breaks[first..end])
    }
  }

  found
}

// Returns the marks for a passage that's written out in a page of this direction.
pub fn marks_for(passage: Passage, direction: Direction) -> PassageMarks {
  if direction is :rtl or languages.can_reverse_numbers(passage.shown()) {
    isolation.place_marks(passage.pieces)
  } else {
    PassageMarks {}
  }
}

// A labeled wrapper gives the source's language and direction, so it's read aloud properly too.
pub type Wrapper = bdi | labeled_span | labeled_bdi

pub type Treatment = copied | marked | wrapped(Wrapper) | marked_and_wrapped(Wrapper)

// Source wording is either waiting for a translation, or meant to stay, as a name or a phone number
// is.
pub fn treatment_of_source(slot: Slot, direction: Direction, is_waiting: Bool) -> Treatment {
  // A title or an attribute can't hold an element.
  if slot.setting is not :markup {
    return if direction is :rtl { :marked } else { :copied }
  }

  if direction is :ltr {
    return if is_waiting { :wrapped(labeled_wrapper(slot)) } else { :copied }
  }

  // A plain <bdi> would take its direction from any right-to-left words, and reverse a number
  // before them.
  needs_label = is_waiting or languages.can_reverse_numbers(slot.passage.shown())
  wrapper = if needs_label { labeled_wrapper(slot) } else { Wrapper.bdi }

  // An unpaired tag may end the wrapper, and leave a number outside it.
  if slot.obstacles.unpaired_tags.is_empty() {
    :wrapped(wrapper)
  } else {
    :marked_and_wrapped(wrapper)
  }
}

// A stray </span> would end a <span> of ours.
fn labeled_wrapper(slot: Slot) -> Wrapper {
  if slot.obstacles.unpaired_tags.has("span") { :labeled_bdi } else { :labeled_span }
}

// A kept element is isolated as a whole, but an isolate doesn't outlast its line.
pub fn line_break_edits(page: Page, direction: Direction) -> List<Edit> {
  // They replace nothing, so they can't lose a link.
  claim every change in result { change.span.start == change.span.end }

  if direction is :ltr { return [] }

  var edits = List<Edit>()
  for line_break in page.sentences.flat_map(slot => slot.obstacles.kept_breaks) {
    edits.push(Edit.insertion(line_break.start, DirectionMark.isolate_end.html))
    edits.push(Edit.insertion(line_break.end, DirectionMark.isolate_start.html))
  }

  edits
}

// Returns where each element that's wholly in a translated sentence starts, if it has no
// right-to-left words.
pub fn left_to_right_elements(slot: Slot, target: Passage) -> List<Size> {
  target
    .extents_without(piece => piece is :words(text) and languages.has_right_to_left(text))
    .filter(extent => extent.end < target.pieces.size)
    .map(extent => slot.tags[extent.start_tag].start)
}
