// Reads a page as a list of tokens, with Python's html.parser. tokens.py answers the port.
import glue

// A run of a page's bytes. Pages are rebuilt by replacing these, so nothing else in them changes.
pub data Span { start: Size, end: Size } where start <= end

pub fn Span.text_in(self, page: Str) -> Str { page[@start..@end] }

pub data Edit { span: Span, text: Text }

// Returns this part of the page, with the edits that fall inside it. They have to be in order.
pub fn Span.edited(self, page: Str, edits: [Edit]) -> Text {
  var output = "", done = @start
  for change in edits[edits.partition_point(each => each.span.start < @start)..] {
    if change.span.start >= @end { break }
    output.add(page[done..change.span.start])
    output.add(change.text)
    done = change.span.end
  }

  output + page[done..@end]
}

// The span covers all of `name="value"`, and the value has its character references decoded.
pub data Attribute { name: Text, value: Text, span: Span }

pub type Kind =
  | start_tag
  | end_tag
  | empty_tag  // One that has no end tag, such as <br> or <path/>.
  | word
  | space
  | comment
  | declaration  // The doctype, or a processing instruction.

// `text` is a tag's name in lower case, or else the decoded text. Scripts and styles have tokens
// only for their tags.
pub data Token { kind: Kind, text: Text, span: Span, attributes: List<Attribute> }

// If a tag repeats an attribute, browsers use the first.
pub fn Token.attribute(self, name: Str) -> Str? {
  for attribute in @attributes {
    if attribute.name == name { return attribute.value }
  }

  none
}

pub port HtmlParser {
  tokens(page: Str) readonly -> List<Token> fails glue.LibraryError
}
