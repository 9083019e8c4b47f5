// A leaflet, and the passages in it.
import unicode
import ./links { Destination }
import ./number_order { Obstacles }
import ./outline { Node }
import ./passages { Code, Passage, Piece, Role, single_line }
import ./sentences { Range }
import ./spacing { is_tidy }
import ./tokens { Attribute, HtmlParser, Span, Token }
import ./wording { Symbol, spelled, symbols_of, wording_of }

pub type Setting =
  | markup           // Ordinary text, which may have tags in it.
  | plain            // Text that may not, such as the title.
  | attribute(Text)  // The attribute of this name. The slot covers its name too.

// A place in a page that has a passage.
pub data Slot {
  span: Span,
  setting: Setting,
  passage: Passage,
  tags: Map<Code, Span> = Map(),  // Where each code that isn't a contact came from.
  obstacles: Obstacles = Obstacles {},
}

// A translate="no" element that lacks its end tag, and so may keep advice from the translators.
pub data Unclosed { element: Text, line: Int }

pub fn Unclosed.reason(self) -> Text {
  "<{@element} translate=\"no\"> on line {@line} has no end tag"
}

// Each list is in the page's order. An attribute may be on a tag inside a sentence.
pub data Page {
  html: Text,
  language: Text,
  sentences: List<Slot>,
  attributes: List<Slot>,
  kept: List<Slot>,             // Text with nothing to translate, such as a phone number in a cell.
  kept_attributes: List<Slot>,  // Attributes with nothing to translate, if they have a contact.
  tags: List<Token>,            // The start tags, apart from those of what's kept.
  content_start: Size,          // This is past any byte-order mark and doctype.
  unclosed: List<Unclosed>,
}

// The name is the page's path below the folder of leaflets.
pub data Leaflet { name: Text, page: Page }

const default_language = "en"

pub fn Page.parse(html: Str) -> Page {
  claim if succeeds {
    any HtmlParser.tokens(parsed) returned found {
      parsed == html and identical(result, Page.of(html, outline.outline(found)))
    }
  }

  Page.of(html, outline.outline(HtmlParser.tokens(html)))
}

fn Page.of(html: Str, nodes: [Node]) -> Page {
  proved require outline.is_outline(nodes)
  claim result.html == html

  // Each sentence's passage has all the wording of its place, so it changes whenever that does.
  claim every slot in result.sentences {
    slot.passage.is_well_formed() and any range: Range { is_slot_of(slot, html, nodes, range) }
  }

  // Each word that isn't kept is in a passage, unless its sentence has no letters but its codes'.
  claim every at, node in nodes {
    if node.needs_translating() {
      any range in sentences.sentences(nodes) {
        range.first <= at < range.end and is_offered(result.sentences, html, nodes, range)
      }
    }
  }

  // The same goes for the attributes that people read.
  claim every slot in result.attributes {
    slot.passage.is_well_formed() and any node in nodes {
      any attribute in node.token.attributes { is_attribute_slot(slot, attribute) }
    }
  }

  claim every node in nodes {
    if node.token.kind is :start_tag | :empty_tag and not node.scope.is_kept {
      are_attributes_offered(result.attributes, node.token)
    }
  }

  // What's kept may be written out again, to isolate its numbers, so it has all its wording too.
  claim every slot in result.kept {
    any range: Range { is_slot_of(slot, html, nodes, range) }
  }

  claim every slot in result.kept_attributes {
    any node in nodes {
      any attribute in node.token.attributes { is_attribute_slot(slot, attribute) }
    }
  }

  ranges = sentences.sentences(nodes)
  var translatable = List<Slot>(), kept = List<Slot>()
  for done, range in ranges {
    invariant every slot in translatable {
      slot.passage.is_well_formed() and any each: Range { is_slot_of(slot, html, nodes, each) }
    }

    invariant every slot in kept {
      any each: Range { is_slot_of(slot, html, nodes, each) }
    }

    invariant every each in ranges[..done] {
      every at, node in nodes {
        if node.needs_translating() and each.first <= at < each.end {
          is_offered(translatable, html, nodes, each)
        }
      }
    }

    slot = sentence_slot(html, nodes, range)
    has_own_words = nodes[range.first..range.end].any(node => node.needs_translating())
    if has_own_words and slot.passage.has_letters() {
      translatable.push(slot)
    } else if slot.passage.shown().char_list().any(c => unicode.is_letter(c) or c.is_digit()) {
      kept.push(slot)
    }
  }

  tags = nodes
    .filter(node => node.token.kind is :start_tag | :empty_tag and not node.scope.is_kept)
    .map(node => node.token)

  content = nodes.first_where(node => node.token.kind is not :declaration | :comment | :space)
  Page {
    html,
    language: declared_language(tags),
    sentences: translatable,
    attributes: tags.flat_map(attribute_slots),
    kept,
    kept_attributes: nodes.flat_map(kept_attribute_slots),
    tags,
    content_start: content?.token.span.start else html.size,
    unclosed: unclosed_elements(html, nodes),
  }
}

fn unclosed_elements(html: Str, nodes: [Node]) -> List<Unclosed> {
  var found = List<Unclosed>(), line = 1, counted = 0
  for node in nodes {
    if not node.is_unclosed { continue }
    line += html[counted..node.token.span.start].count("\n")
    counted = node.token.span.start
    found.push(Unclosed { element: node.token.text, line })
  }

  found
}

// Returns every passage that needs a translation, in the page's order.
pub fn Page.passages(self) -> List<Passage> {
  claim is_permutation(result, (@sentences + @attributes).map(slot => slot.passage))

  (@sentences + @attributes).sorted_by(slot => slot.span.start).map(slot => slot.passage)
}

pub fn Page.declares_utf8(self) -> Bool {
  @html.starts_with("\u{feff}") or @tags.any(tag => {
    declared = tag.attribute("charset")
      else (tag.attribute("content") else "").cut_text("charset=").1
      else ""

    tag.text == "meta" and declared.equals_no_case_ascii("utf-8")
  })
}

fn declared_language(tags: [Token]) -> Text {
  root = tags.first_where(tag => tag.text == "html")
  declared = (root?.attribute("lang") else "").trim()
  if declared.is_empty() or not declared.bytes.all(b => b.is_letter() or b.is_digit() or b == '-') {
    return default_language
  }

  declared
}

// The slot covers just these nodes, and its passage has their wording.
spec fn is_slot_of(slot: Slot, html: Str, nodes: [Node], range: Range) -> Bool {
  opaque
  range.first < range.end <= nodes.size
    and slot.span.start == nodes[range.first].token.span.start
    and slot.span.end == nodes[range.end - 1].token.span.end
    and wording_of(symbols_of(slot.passage.pieces))
      == wording_of(symbols_between(html, nodes, range.first, range.end))
    and every code, span in slot.tags {
      wording_of(spelled(code.text)) == wording_at(html, span.start, span.end)
    }
}

spec fn is_offered(slots: [Slot], html: Str, nodes: [Node], range: Range) -> Bool {
  require outline.is_outline(nodes)

  (any slot in slots { is_slot_of(slot, html, nodes, range) })
    or (range.first < range.end
      and if sentence_slot(html, nodes, range) returns slot { not slot.passage.has_letters() })
}

spec fn wording_at(html: [u8], start: Int, end: Int) -> [wording.SpacedSymbol] {
  wording_of(spelled(html.slice(start, end) else []))
}

spec fn symbols_between(html: Str, nodes: [Node], at: Int, end: Int) -> [Symbol] {
  decreases nodes.size - at

  if at >= end or at >= nodes.size { return [] }
  last = kept_end(nodes, at) else at
  symbols_at(html, nodes, at, last) + symbols_between(html, nodes, last + 1, end)
}

spec fn symbols_at(html: Str, nodes: [Node], at: Int, last: Int) -> [Symbol] {
  token = nodes.get(at)?.token else return []
  if token.kind is :word | :space { return spelled(token.text) }

  written = wording_at(html, token.span.start, nodes.get(last)?.token.span.end else 0)
  if last == at and (token.kind is :start_tag or (token.kind is :end_tag and token.text != "br")) {
    [Symbol.tag(written)]
  } else {
    [Symbol.markup(written)]
  }
}

// Where the element that starts here ends, if it's kept and has no word to translate.
spec fn kept_end(nodes: [Node], at: Int) -> Int? {
  node = try nodes.get(at)
  end = (try node.group()).end - 1
  if node.scope.is_kept
      and at < end < nodes.size
      and not nodes[at..end + 1].any(each => each.needs_translating()) {
    end
  } else {
    none
  }
}

// An element that's kept becomes a single code, with all that's inside it. The outline doesn't
// group one that has words to translate, and that's checked here, since a code would hide them.
fn last_node_of_code(nodes: [Node], at: Size) -> Size {
  proved require outline.is_outline(nodes)
  claim result == (kept_end(nodes, at) else at)

  group = nodes[at].group() else return at
  is_whole =
    nodes[at].scope.is_kept and not nodes[at..group.end].any(each => each.needs_translating())
  if is_whole { group.end - 1 } else { at }
}

fn sentence_slot(html: Str, nodes: [Node], range: Range) -> Slot {
  require range.first < range.end
  proved require outline.is_outline(nodes)
  claim is_slot_of(result, html, nodes, range)
  claim is_tidy(result.passage.pieces) and result.passage.is_nested()

  var pieces = List<Piece>(), tags = Map<Code, Span>(), open_ids = List<Text>(), id_count = 0
  var links_inside = Map<Text, List<Destination>>(), at = range.first
  while at < range.end {
    invariant range.first <= at <= range.end
    invariant passages.open_pairs(pieces) == open_ids
    invariant symbols_of(pieces) + symbols_between(html, nodes, at, range.end)
      == symbols_between(html, nodes, range.first, range.end)
    invariant every code, span in tags {
      wording_of(spelled(code.text)) == wording_at(html, span.start, span.end)
    }

    node = nodes[at]
    if node.token.kind is :word | :space {
      pieces.push(:words(node.token.text))
      at += 1
      continue
    }

    last = last_node_of_code(nodes, at)
    if last >= range.end { panic("a pair of tags is never cut in two") }
    role = if last == at { role_of(node) } else { Role.markup }
    if role is not :close { id_count += 1 }
    id = match role {
      :close => open_ids.pop() else panic("tags pair up")
      :loose => "t{id_count}"
      else => "{id_count}"
    }

    if role is :open { open_ids.push(id) }
    if role is :open | :loose
        and node.token.kind is :start_tag
        and node.token.text == "a"
        and node.scope.link is some(link) {
      links_inside[id] = link
    }

    span = Span { start: node.token.span.start, end: nodes[last].token.span.end }
    code = Code { role, id, text: single_line(span.text_in(html)) }
    prove wording_of(spelled(code.text)) == wording_at(html, span.start, span.end)
    prove node.token.kind is :start_tag or last == at
    prove symbols_at(html, nodes, at, last) == wording.symbols_in(:code(code)) by { cases role }
    prove symbols_between(html, nodes, at, range.end)
      == symbols_at(html, nodes, at, last) + symbols_between(html, nodes, last + 1, range.end)
    prove symbols_of(pieces + [Piece.code(code)])
      == symbols_of(pieces) + wording.symbols_in(:code(code))
    pieces.push(:code(code))
    tags[code] = span
    at = last + 1
  }

  first = nodes[range.first]
  passage = Passage.of(pieces)
  Slot {
    span: Span { start: first.token.span.start, end: nodes[at - 1].token.span.end },
    setting: if first.scope.is_plain { :plain } else { :markup },
    passage: passage.with_contacts_protected(links.find(passage, link_around(first), links_inside)),
    obstacles: Obstacles.of(nodes[range.first..range.end], tags),
    tags,
  }
}

// Returns what the link goes to that was already open at a sentence's first node.
fn link_around(first: Node) -> [Destination] {
  starts_link = first.token.kind is :start_tag | :empty_tag and first.token.text == "a"
  if not starts_link and first.scope.link is some(link) { link } else { [] }
}

fn role_of(node: Node) -> Role {
  if node.token.kind is not :start_tag | :end_tag or node.token.is_line_break() { return :markup }
  if node.is_loose() { :loose } else if node.token.kind is :start_tag { :open } else { :close }
}

spec fn is_attribute_slot(slot: Slot, attribute: Attribute) -> Bool {
  slot.span == attribute.span
    and slot.setting == :attribute(attribute.name)
    and says(slot.passage, attribute.value)
}

spec fn says(passage: Passage, text: Str) -> Bool {
  wording_of(symbols_of(passage.pieces)) == wording_of(spelled(text))
}

spec fn are_attributes_offered(slots: [Slot], tag: Token) -> Bool {
  every attribute in tag.attributes {
    if is_for_readers(tag, attribute) {
      (any slot in slots { is_attribute_slot(slot, attribute) })
        or if attribute_passage(attribute) returns passage { not passage.has_letters() }
    }
  }
}

fn attribute_slots(tag: Token) -> List<Slot> {
  claim every slot in result {
    slot.passage.is_well_formed()
      and any attribute in tag.attributes { is_attribute_slot(slot, attribute) }
  }

  claim are_attributes_offered(result, tag)

  tag.attributes.filter_map(attribute => {
    slot = try attribute_slot(tag, attribute)
    if slot.passage.has_letters() { slot } else { none }
  })
}

fn kept_attribute_slots(node: Node) -> List<Slot> {
  claim every slot in result {
    any attribute in node.token.attributes { is_attribute_slot(slot, attribute) }
  }

  node.token.attributes.filter_map(attribute => {
    slot = try attribute_slot(node.token, attribute)
    is_kept = node.scope.is_kept or not slot.passage.has_letters()
    if is_kept and not slot.passage.codes().is_empty() { slot } else { none }
  })
}

fn attribute_slot(tag: Token, attribute: Attribute) -> Slot? {
  if not is_for_readers(tag, attribute) { return none }
  passage = attribute_passage(attribute)
  Slot { span: attribute.span, setting: :attribute(attribute.name), passage }
}

fn attribute_passage(attribute: Attribute) -> Passage {
  Passage.of([:words(attribute.value)]).with_contacts_protected()
}

fn is_for_readers(tag: Token, attribute: Attribute) -> Bool {
  match attribute.name[..] {
    "alt" | "title" | "aria-label" | "placeholder" | "label" => true
    "value" => tag.text == "input"
      and (tag.attribute("type") else "").lower_ascii()[..] is "submit" | "reset" | "button"
    "content" => tag.text == "meta"
      and (tag.attribute("name")
        else tag.attribute("property")
        else "").lower_ascii()[..] is "description" | "og:title" | "og:description"
    else => false
  }
}
