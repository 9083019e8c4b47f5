// Reads a page as a list of tokens, with Python's html.parser. tokens.py answers the port.
import glue

// A run of a page's bytes. Pages are rebuilt by replacing these, so nothing else in them changes.
pub data Span { start: Size, end: Size } where start <= end

pub fn Span.text_in(self, page: Str) -> Str { page[@start..@end] }

pub data Edit { span: Span, text: Text }

pub fn Edit.insertion(at: Size, text: Str) -> Edit {
  Edit { span: Span { start: at, end: at }, text }
}

// Returns this part of the page, with the edits that fall inside it. They have to be in order.
pub fn Span.edited(self, page: Str, edits: [Edit]) -> Text {
  proved require are_in_order(edits)
  claim result == with_edits(page, @start, @end, edits)

  first = edits.partition_point(each => each.span.start < @start)
  end = edits.partition_point(each => each.span.start < @end)
  proof edits_inside(edits, @start, @end, first, end)

  inside = edits[first..end]
  var output = "", done = @start
  for at, change in inside {
    invariant every until: Int {
      output + between(page, done, until) == spliced(page, @start, until, inside[..at])
    }

    output.add(page[done..change.span.start])
    output.add(change.text)
    done = change.span.end
  }

  output + page[done..@end]
}

pub fn in_order(take edits: List<Edit>) -> List<Edit> {
  claim are_in_order(result) and is_permutation(result, old edits)

  edits.sort_by(each => each.span.start)
  edits
}

pub spec fn are_in_order(edits: [Edit]) -> Bool {
  every j in 0..edits.size {
    every i in 0..j { edits[i].span.start <= edits[j].span.start }
  }
}

// The page from `start` to `end`, with each edit that starts there in place of what it covers.
pub spec fn with_edits(page: [u8], start: Int, end: Int, edits: [Edit]) -> [u8] {
  spliced(page, start, end, edits.filter(each => start <= each.span.start < end))
}

spec fn spliced(page: [u8], start: Int, end: Int, edits: [Edit]) -> [u8] {
  last = edits.last() else return between(page, start, end)
  spliced(page, start, last.span.start, edits[..edits.size - 1])
    + last.text
    + between(page, last.span.end, end)
}

spec fn between(page: [u8], start: Int, end: Int) -> [u8] { page.slice(start, end) else [] }

proof fn edits_inside(edits: [Edit], start: Int, end: Int, low: Int, high: Int) {
  require 0 <= low <= high <= edits.size
  require every at, each in edits { (low <= at < high) == (start <= each.span.start < end) }
  claim edits.filter(each => start <= each.span.start < end) == edits[low..high]

  size = edits.size - 1
  if size >= 0 {
    edits_inside(edits[..size], start, end, min(low, size), min(high, size))
  }
}

// The span covers all of `name="value"`, and the value has its character references decoded.
pub data Attribute { name: Text, value: Text, span: Span }

pub type Kind =
  | start_tag
  | end_tag
  | empty_tag  // One that has no end tag, such as <br>, or a whole picture that has no words.
  | word
  | space
  | comment
  | declaration  // The doctype, or a processing instruction.

// `text` is a tag's name in lower case, or else the decoded text. Scripts and styles have tokens
// only for their tags.
pub data Token { kind: Kind, text: Text, span: Span, attributes: List<Attribute> }

pub fn Token.is_whole_picture(self) -> Bool {
  @kind is :empty_tag and @text[..] is "svg" | "picture"
}

// Browsers take </br> for <br>.
pub fn Token.is_line_break(self) -> Bool { @kind is :empty_tag | :end_tag and @text == "br" }

// If a tag repeats an attribute, browsers use the first.
pub fn Token.attribute(self, name: Str) -> Str? {
  for attribute in @attributes {
    if attribute.name == name { return attribute.value }
  }

  none
}

pub port HtmlParser {
  tokens(page: Str) readonly -> List<Token> fails glue.LibraryError
}
