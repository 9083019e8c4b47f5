// A leaflet, and the passages in it.
import unicode
import ./outline { Node }
import ./passages { Code, Passage, Piece, Role, single_line }
import ./sentences { Range }
import ./tokens { Attribute, HtmlParser, Span, Token }

pub type Setting =
  | markup           // Ordinary text, which may have tags in it.
  | plain            // Text that may not, such as the title.
  | attribute(Text)  // The attribute of this name. The slot covers its name too.

// A place in a page that has a passage.
pub data Slot {
  span: Span,
  setting: Setting,
  passage: Passage,
  tags: Map<Code, Span> = Map(),  // Where each code that isn't a contact came from.
}

// Each list is in the page's order. An attribute may be on a tag inside a sentence.
pub data Page {
  html: Text,
  language: Text,
  sentences: List<Slot>,
  attributes: List<Slot>,
  kept: List<Slot>,     // Text with nothing to translate, such as a phone number in a cell.
  tags: List<Token>,    // The start tags, apart from those of what's kept.
  content_start: Size,  // This is past any byte-order mark and doctype.
}

// The name is the page's path below the folder of leaflets.
pub data Leaflet { name: Text, page: Page }

const default_language = "en"

pub fn Page.parse(html: Str) -> Page {
  nodes = outline.outline(HtmlParser.tokens(html))
  var translatable = List<Slot>(), kept = List<Slot>()
  for range in sentences.sentences(nodes) {
    slot = sentence_slot(html, nodes, range)
    has_own_words =
      nodes[range.first..range.end].any(node => node.token.kind is :word and not node.scope.is_kept)

    if has_own_words and slot.passage.has_letters() {
      translatable.push(slot)
    } else if slot.passage.shown().char_list().any(c => unicode.is_letter(c) or c.is_digit()) {
      kept.push(slot)
    }
  }

  tags = nodes
    .filter(node => node.token.kind is :start_tag | :empty_tag and not node.scope.is_kept)
    .map(node => node.token)

  content = nodes.first_where(node => node.token.kind is not :declaration | :comment | :space)
  Page {
    html,
    language: declared_language(tags),
    sentences: translatable,
    attributes: tags.flat_map(attribute_slots),
    kept,
    tags,
    content_start: content?.token.span.start else html.size,
  }
}

// Returns every passage that needs a translation, in the page's order.
pub fn Page.passages(self) -> List<Passage> {
  (@sentences + @attributes).sorted_by(slot => slot.span.start).map(slot => slot.passage)
}

pub fn Page.declares_utf8(self) -> Bool {
  @html.starts_with("\u{feff}") or @tags.any(tag => {
    declared = tag.attribute("charset")
      else (tag.attribute("content") else "").cut_text("charset=").1
      else ""

    tag.text == "meta" and declared.equals_no_case_ascii("utf-8")
  })
}

fn declared_language(tags: [Token]) -> Text {
  root = tags.first_where(tag => tag.text == "html")
  declared = (root?.attribute("lang") else "").trim()
  if declared.is_empty() or not declared.bytes.all(b => b.is_letter() or b.is_digit() or b == '-') {
    return default_language
  }

  declared
}

fn sentence_slot(html: Str, nodes: [Node], range: Range) -> Slot {
  var pieces = List<Piece>(), tags = Map<Code, Span>(), open_ids = List<Text>(), id_count = 0
  var at = range.first
  while at < range.end {
    node = nodes[at]
    if node.token.kind is :word | :space {
      pieces.push(:words(node.token.text))
      at += 1
      continue
    }

    // An element that's kept becomes a single code, with all that's inside it.
    last = if node.scope.is_kept { node.partner else at } else { at }
    role: Role = match node.token.kind {
      :start_tag if last == at => :open
      :end_tag => :close
      else => :markup
    }

    if role is not :close { id_count += 1 }
    id = if role is :close { open_ids.pop() else panic("tags pair up") } else { "{id_count}" }
    if role is :open { open_ids.push(id) }

    span = Span { start: node.token.span.start, end: nodes[last].token.span.end }
    code = Code { role, id, text: single_line(span.text_in(html)) }
    pieces.push(:code(code))
    tags[code] = span
    at = last + 1
  }

  Slot {
    span: Span { start: nodes[range.first].token.span.start, end: nodes[at - 1].token.span.end },
    setting: if nodes[range.first].scope.is_plain { :plain } else { :markup },
    passage: Passage.of(pieces).with_contacts_protected(),
    tags,
  }
}

fn attribute_slots(tag: Token) -> List<Slot> {
  tag.attributes.filter_map(attribute => {
    if not is_for_readers(tag, attribute) { return none }
    passage = Passage.of([:words(attribute.value)]).with_contacts_protected()
    if not passage.has_letters() { return none }
    Slot { span: attribute.span, setting: :attribute(attribute.name), passage }
  })
}

fn is_for_readers(tag: Token, attribute: Attribute) -> Bool {
  match attribute.name[..] {
    "alt" | "title" | "aria-label" | "placeholder" | "label" => true
    "value" => tag.text == "input"
      and (tag.attribute("type") else "").lower_ascii()[..] is "submit" | "reset" | "button"
    "content" => tag.text == "meta"
      and (tag.attribute("name")
        else tag.attribute("property")
        else "").lower_ascii()[..] is "description" | "og:title" | "og:description"
    else => false
  }
}
