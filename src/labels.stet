// Changes what a page says about its own language and direction.
import ./languages { Direction, Language }
import ./isolation { DirectionMark }
import ./pages { Page, Slot }
import ./passages { Passage }
import ./tokens { Attribute, Edit, Span, Token }

pub data Labels {
  language: Language,
  direction: Direction,
  source_direction: Direction,
  // Where the elements start that stay left-to-right, as <bdo dir="ltr">15</bdo> has to.
  unturned: Set<Size>,
}

// Returns where each element that's wholly in a translated sentence starts, if it has no
// right-to-left words.
pub fn left_to_right_elements(slot: Slot, target: Passage) -> List<Size> {
  target
    .extents_without(piece => piece is :words(text) and languages.has_right_to_left(text))
    .filter(extent => extent.end < target.pieces.size)
    .map(extent => slot.tags[extent.start_tag].start)
}

pub fn Labels.edits(self, page: Page) -> List<Edit> {
  // Labeling replaces nothing but labels, so it can't lose a link.
  claim every change in result { is_label(change.span, page) }

  var edits = List<Edit>()
  for tag in page.tags {
    for attribute in tag.attributes {
      value = @new_value(tag, attribute, page.language) else continue
      edits.push(Edit { span: attribute.span, text: "{attribute.name}=\"{value}\"" })
    }
  }

  if root_of(page) is some(root) {
    edits.push(insertion(root.span.start + "<html".size, @missing_labels(root)))
  }

  // A kept element is isolated as a whole, but an isolate doesn't outlast its line.
  if @direction is :rtl {
    for line_break in page.sentences.flat_map(slot => slot.kept_breaks) {
      edits.push(insertion(line_break.start, DirectionMark.isolate_end.html))
      edits.push(insertion(line_break.end, DirectionMark.isolate_start.html))
    }
  }

  edits
}

fn insertion(at: Size, text: Str) -> Edit { Edit { span: Span { start: at, end: at }, text } }

spec fn is_label(span: Span, page: Page) -> Bool {
  span.start == span.end or any tag in page.tags {
    any attribute in tag.attributes {
      attribute.span == span and attribute.name[..] is "lang" | "xml:lang" | "dir"
    }
  }
}

// A label on an inner element changes only if it repeats the page's own.
fn Labels.new_value(self, tag: Token, attribute: Attribute, source_language: Str) -> Text? {
  is_root = tag.text == "html"
  match attribute.name[..] {
    "lang" | "xml:lang" if is_root or languages.is_same(attribute.value, source_language) =>
      @language
    "dir" if @direction is :rtl and @unturned.has(tag.span.start) => none
    "dir" if is_root or attribute.value.equals_no_case_ascii(@source_direction.name) =>
      @direction.name
    else => none
  }
}

// HTML lets a page leave out its <html> tag. Returns one for such a page, to carry the labels.
pub fn Labels.missing_root(self, page: Page) -> Text {
  if root_of(page) is none { "<html{@missing_labels(none)}>" } else { "" }
}

fn root_of(page: Page) -> Token? { page.tags.first_where(tag => tag.text == "html") }

fn Labels.missing_labels(self, root: Token?) -> Text {
  var missing = ""
  if root?.attribute("lang") is none { missing.add(" lang=\"{@language}\"") }
  if root?.attribute("dir") is none and @direction is :rtl { missing.add(" dir=\"rtl\"") }
  missing
}

// Marks source wording in a translated page, so that it's shown and read aloud properly. It's
// either waiting for a translation, or meant to stay, as a name or a phone number is.
pub fn Labels.marked(self, html: Str, page: Page, slot: Slot, is_waiting: Bool) -> Text {
  claim is_marked(result, html, page)

  // A <bdi> would take its direction from the right-to-left words, and reverse a number before
  // them.
  if is_waiting or (@direction is :rtl and languages.can_reverse_numbers(slot.passage.shown())) {
    // A stray </span> would end a <span> of ours.
    name = if slot.loose_names.has("span") { "bdi" } else { "span" }
    "<{name} lang=\"{page.language}\" dir=\"{@source_direction.name}\">{html}</{name}>"
  } else if @direction is :rtl {
    "<bdi>{html}</bdi>"
  } else {
    html
  }
}

pub spec fn is_marked(text: [u8], html: [u8], page: Page) -> Bool {
  text == html or text == "<bdi>" + html + "</bdi>" or any direction: Direction {
    text == "<span lang=\"{page.language}\" dir=\"{direction.name}\">" + html + "</span>"
      or text == "<bdi lang=\"{page.language}\" dir=\"{direction.name}\">" + html + "</bdi>"
  }
}
