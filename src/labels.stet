// Changes what a page says about its own language and direction.
import ./languages { Direction, Language }
import ./number_order { Wrapper }
import ./pages { Page }
import ./tokens { Attribute, Edit, Span, Token }

pub data Labels {
  language: Language,
  direction: Direction,
  source_direction: Direction,
  // Where the elements start that stay left-to-right, as <bdo dir="ltr">15</bdo> has to.
  unturned: Set<Size>,
}

pub fn Labels.edits(self, page: Page) -> List<Edit> {
  // Labeling replaces nothing but labels, so it can't lose a link.
  claim every change in result { is_label(change.span, page) }

  var edits = List<Edit>()
  for tag in page.tags {
    for attribute in tag.attributes {
      value = @new_value(tag, attribute, page.language) else continue
      edits.push(Edit { span: attribute.span, text: "{attribute.name}=\"{value}\"" })
    }
  }

  if root_of(page) is some(root) {
    edits.push(Edit.insertion(root.span.start + "<html".size, @missing_labels(root)))
  }

  edits
}

spec fn is_label(span: Span, page: Page) -> Bool {
  span.start == span.end or any tag in page.tags {
    any attribute in tag.attributes {
      attribute.span == span and attribute.name[..] is "lang" | "xml:lang" | "dir"
    }
  }
}

// A label on an inner element changes only if it repeats the page's own.
fn Labels.new_value(self, tag: Token, attribute: Attribute, source_language: Str) -> Text? {
  is_root = tag.text == "html"
  match attribute.name[..] {
    "lang" | "xml:lang" if is_root or languages.is_same(attribute.value, source_language) =>
      @language
    "dir" if @direction is :rtl and @unturned.has(tag.span.start) => none
    "dir" if is_root or attribute.value.equals_no_case_ascii(@source_direction.name) =>
      @direction.name
    else => none
  }
}

// HTML lets a page leave out its <html> tag. Returns one for such a page, to carry the labels.
pub fn Labels.missing_root(self, page: Page) -> Text {
  if root_of(page) is none { "<html{@missing_labels(none)}>" } else { "" }
}

fn root_of(page: Page) -> Token? { page.tags.first_where(tag => tag.text == "html") }

fn Labels.missing_labels(self, root: Token?) -> Text {
  var missing = ""
  if root?.attribute("lang") is none { missing.add(" lang=\"{@language}\"") }
  if root?.attribute("dir") is none and @direction is :rtl { missing.add(" dir=\"rtl\"") }
  missing
}

// Puts source wording in an element that sets it apart from the translation around it.
pub fn Labels.wrapped(self, html: Str, page: Page, wrapper: Wrapper) -> Text {
  claim is_wrapped(result, html, page)

  match wrapper {
    :bdi => "<bdi>{html}</bdi>"
    :labeled_span => "<span lang=\"{page.language}\" dir=\"{@source_direction.name}\">{html}</span>"
    :labeled_bdi => "<bdi lang=\"{page.language}\" dir=\"{@source_direction.name}\">{html}</bdi>"
  }
}

// It's the HTML, either alone or in a wrapper.
pub spec fn is_wrapped(text: [u8], html: [u8], page: Page) -> Bool {
  text == html or text == "<bdi>" + html + "</bdi>" or any direction: Direction {
    text == "<span lang=\"{page.language}\" dir=\"{direction.name}\">" + html + "</span>"
      or text == "<bdi lang=\"{page.language}\" dir=\"{direction.name}\">" + html + "</bdi>"
  }
}
