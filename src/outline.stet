// Works out what each token is to a translator, from the elements that it's inside.
import ./links { Destination }
import ./tokens { Token }

pub data Scope {
  is_kept: Bool = false,                    // Its text stays in the source language, as code does.
  is_plain: Bool = false,                   // It can't hold HTML's inline elements.
  keeps_lines: Bool = false,                // Its line breaks show.
  link: Frozen<List<Destination>>? = none,  // The numbers or addresses that its link goes to.
}

pub data Node {
  token: Token,
  scope: Scope,
  // For an inline element's start tag, this is the position of its end tag. For a loose one that
  // starts what's kept, it's that of the last node that's kept.
  partner: Size? = none,
  // For an end tag that closes the innermost open element, this is the position of its start tag.
  opener: Size? = none,
  // The text that follows it is kept.
  keeps_next: Bool = false,
  // It's an inline tag that's stray or misnested, so it's part of its sentence but of no pair.
  is_loose: Bool = false,
  // No passage continues across a boundary.
  is_boundary: Bool = false,
  // It starts a translate="no" element that lacks the end tag it needs, and so runs on to the end
  // of what's around it, or from a heading to the next.
  is_unclosed: Bool = false,
}

pub fn Node.needs_translating(self) -> Bool { @token.kind is :word and not @scope.is_kept }

// Browsers take </br> for <br>.
pub fn Node.is_line_break(self) -> Bool {
  @token.kind is :empty_tag | :end_tag and @token.text == "br"
}

// It may stand between two sentences, and be part of neither.
pub fn Node.is_gap(self) -> Bool {
  @token.kind is :space | :comment
    or @is_line_break()
    or @token.is_whole_picture()
    or @is_lone_tag()
}

pub fn Node.is_lone_tag(self) -> Bool {
  @is_loose and @partner is none and @token.kind is :start_tag | :end_tag
}

// No word is a boundary, and only start tags have partners.
pub spec fn is_outline(nodes: [Node]) -> Bool {
  every at, node in nodes {
    not (node.token.kind is :word and node.is_boundary)
      and if node.partner is some(end) {
        node.token.kind is :start_tag
          and at < end < nodes.size
          and (node.is_loose or nodes[end].token.kind is :end_tag)
      }
  }
}

fn names(list: Str) -> Set<Text> { Set.of(list.words().map(word => copy word)) }

const inline_elements = names("""
  a abbr acronym b bdi bdo big br button cite code data del dfn em font i img input ins kbd label
  mark meter nobr output progress q s samp small span strike strong sub sup time tt u var wbr
  """)

// Custom elements and Word's own are inline too, apart from the <o:p> that ends Word's paragraphs.
fn is_inline(tag: Token, scope: Scope) -> Bool {
  is_custom = (tag.text.has('-') or tag.text.has(':')) and tag.text != "o:p" and not scope.is_plain
  inline_elements.has(tag.text) or tag.is_whole_picture() or is_custom
}

const kept_elements = names("code kbd math samp var")
const plain_elements = names("math option svg textarea title")
const line_elements = names("pre textarea")

pub fn outline(take tokens: List<Token>) -> List<Node> {
  claim result.map(node => node.token) == old tokens
  claim is_outline(result)

  var nodes = List<Node>(), open = List<Element>(), missing = MissingEndTags {}
  for token in take tokens {
    nodes.push(enter(edit open, edit missing, token, nodes.size))
  }

  for at in missing.nodes { nodes[at].is_unclosed = true }
  mark_boundaries(edit nodes)
  loosen(edit nodes)
  join_kept(edit nodes)
  nodes
}

// `block` is the position of the innermost open element that isn't inline, which may be this one.
// `node` is its start tag's position among the nodes.
data Element { name: Text, scope: Scope, block: Size?, node: Size }

// Updates the list of open elements, and returns the token in its scope.
fn enter(
  edit open: List<Element>,
  edit missing: MissingEndTags,
  take token: Token,
  node: Size,
) -> Node {
  is_start = token.kind is :start_tag | :empty_tag
  while is_start and find_ended(open, token.text) is some(at) {
    missing.end_at_start_tag(open[at..])
    open.truncate(at)
  }

  around = open.last()?.scope else Scope {}
  scope = if is_start { scope_of(token, around) } else { around }
  if token.kind is :start_tag {
    block: Size? = if is_inline(token, scope) { open.last()?.block } else { open.size }
    open.push(Element { name: token.text, scope, block, node })
    if translate_mode(token) == "no" and not optional_end_tags.has(token.text) {
      missing.nodes.add(node)
    }
  }

  var opener: Size? = none
  if token.kind is :end_tag {
    if open.find_last_where(each => closes(token.text, each.name)) is some(at) {
      if at == open.size - 1 { opener = open[at].node }
      _ = missing.nodes.swap_remove(open[at].node)
      open.truncate(at)
    } else if edit missing.still_open.get(token.text) is some(starts)
        and starts.pop() is some(start) {
      _ = missing.nodes.swap_remove(start)
    }
  }

  // A passage can't mix what's kept with a translate="yes" inside it.
  is_boundary = around.is_kept and not scope.is_kept
  Node { token, scope, opener, keeps_next: open.last()?.scope.is_kept else false, is_boundary }
}

data MissingEndTags {
  // The start tags of the translate="no" elements that haven't been closed.
  nodes: Set<Size> = Set(),
  // Those of elements that have ended here but not in a browser, by name.
  still_open: Map<Text, List<Size>> = Map(),
}

// A start tag is no substitute for an end tag that's needed, though one may yet come for these.
fn MissingEndTags.end_at_start_tag(edit self, ended: [Element]) {
  last = ended.find_last_where(each => enclosures.has(each.name)) else return
  for element in ended[..last + 1] {
    @still_open.get_or_insert(element.name, []).push(element.node)
  }
}

// In a browser, a block inside one of these doesn't end the paragraph around it.
const enclosures = names("button foreignobject object select template")

const optional_end_tags = names("""
  body caption colgroup dd dt head html li optgroup option p rb rp rt rtc tbody td tfoot th thead tr
  """)

const headings = names("h1 h2 h3 h4 h5 h6")

fn closes(end_tag: Str, open: Str) -> Bool {
  end_tag == open or (headings.has(end_tag) and headings.has(open))
}

const head_elements = names("base link meta noscript script style template title")
const table_parts = names("colgroup tbody td tfoot th thead tr")

const paragraph_enders = names("""
  address article aside blockquote center dd details dialog dir div dl dt fieldset figcaption figure
  footer form h1 h2 h3 h4 h5 h6 header hgroup hr li main menu nav ol p pre search section summary
  table ul
  """)

// Returns the position of the innermost open element that the next start tag ends.
fn find_ended(open: [Element], next: Str) -> Size? {
  var at = try open.last()?.block
  while not is_ended_by(open[at].name, next) {
    if not reaches_past(open[at].name, next) { return none }
    at = try open[..at].last()?.block
  }

  at
}

// As in a browser, a new cell, item or paragraph ends the last one though this is open inside it.
fn reaches_past(open: Str, next: Str) -> Bool {
  if table_parts.has(next) { return open != "table" }
  if open is "div" | "address" { return next is "li" | "dt" | "dd" }
  paragraph_enders.has(next) and not paragraph_enders.has(open)
}

// HTML lets these elements leave out their end tags.
fn is_ended_by(open: Str, next: Str) -> Bool {
  match open {
    "head" => not head_elements.has(next)
    "p" => paragraph_enders.has(next) or table_parts.has(next)
    "li" => next == "li"
    "dt" | "dd" => next is "dt" | "dd"
    "rt" | "rp" => next is "rt" | "rp"
    "caption" | "colgroup" | "td" | "th" => table_parts.has(next)
    "tr" => next is "tr" | "thead" | "tbody" | "tfoot"
    "thead" | "tbody" | "tfoot" => next is "thead" | "tbody" | "tfoot"
    "option" => next is "option" | "optgroup" | "hr"
    "optgroup" => next is "optgroup" | "hr"
    else => headings.has(open) and headings.has(next)
  }
}

fn translate_mode(tag: Token) -> Text { (tag.attribute("translate") else "").lower_ascii() }

fn scope_of(tag: Token, around: Scope) -> Scope {
  // On a whole page, translate="no" is meant for browsers that offer to translate it by machine.
  is_kept = match translate_mode(tag)[..] {
    "no" => tag.text != "html" and tag.text != "body"
    "yes" => false
    else => around.is_kept or kept_elements.has(tag.text)
  }

  Scope {
    is_kept,
    is_plain: around.is_plain or plain_elements.has(tag.text),
    keeps_lines: around.keeps_lines or line_elements.has(tag.text),
    link: if tag.text == "a" {
      Frozen.of(links.destinations(tag.attribute("href") else ""))
    } else {
      around.link
    },
  }
}

// Pairs the inline tags that have only pairs between them. Every other tag starts as a boundary.
fn mark_boundaries(edit nodes: [Node]) {
  claim have_same_tokens(nodes, old nodes)
  claim if is_outline(old nodes) { is_outline(nodes) }

  var open = List<Size>()
  for at in 0..nodes.size {
    invariant every start in open { start < at and nodes[start].token.kind is :start_tag }

    kind = nodes[at].token.kind
    name = nodes[at].token.text
    is_boundary = match kind {
      :word | :comment => false
      :space => nodes[at].scope.keeps_lines and name.has('\n')
      :declaration => true
      :start_tag | :empty_tag => not is_inline(nodes[at].token, nodes[at].scope)
      :end_tag => not (open.last() is some(start) and nodes[start].token.text == name)
    }

    if is_boundary or nodes[at].is_boundary {
      nodes[at].is_boundary = true
      open.clear()
    } else if kind is :start_tag {
      nodes[at].is_boundary = true  // Until its partner turns up.
      open.push(at)
    } else if kind is :end_tag and open.pop() is some(start) {
      nodes[start].is_boundary = false
      nodes[start].partner = at
    }
  }
}

// An unpaired inline tag stays a boundary only if its element is properly closed, and has another
// boundary inside it, as a link around a heading does.
fn loosen(edit nodes: [Node]) {
  claim have_same_tokens(nodes, old nodes)
  claim if is_outline(old nodes) { is_outline(nodes) }

  var candidates = Set<Size>(), last_boundary = -1
  for at, node in nodes {
    if not node.is_boundary { continue }

    ends_keeping =
      node.token.kind is :start_tag and is_after_kept(nodes, at) and not node.keeps_next
    if node.token.kind is not :start_tag | :end_tag
        or not is_inline(node.token, node.scope)
        or ends_keeping {
      last_boundary = at
    } else if node.opener is some(start) and start <= last_boundary {
      _ = candidates.swap_remove(start)
    } else {
      candidates.add(at)
    }
  }

  for at in candidates.keys() {
    nodes[at].is_boundary = false
    nodes[at].is_loose = not nodes[at].is_line_break()
  }
}

fn is_after_kept(nodes: [Node], at: Size) -> Bool { nodes.get(at - 1)?.keeps_next else false }

// Gives a partner to each loose tag that starts what's kept, so that all of that becomes one code.
// One that keeps only gaps needs none.
fn join_kept(edit nodes: [Node]) {
  claim have_same_tokens(nodes, old nodes)
  claim if is_outline(old nodes) { is_outline(nodes) }

  var start: Size? = none
  for at in 0..nodes.size {
    invariant if start is some(first) {
      first < at and nodes[first].token.kind is :start_tag and nodes[first].is_loose
    }

    kind = nodes[at].token.kind
    is_switch = nodes[at].is_loose and nodes[at].keeps_next != is_after_kept(nodes, at)
    if is_switch and kind is :start_tag {
      start = at
    } else if is_switch and kind is :end_tag {
      first = start.take() else {
        nodes[at].is_boundary = true
        continue
      }

      if nodes[first].partner is not none {
        nodes[first].partner = at
        nodes[at].is_loose = false
      }
    } else if nodes[at].is_boundary {
      start = none
    } else if start is some(first) and not nodes[at].is_gap() {
      nodes[first].partner = at
    }
  }
}

spec fn have_same_tokens(nodes: [Node], earlier: [Node]) -> Bool {
  nodes.size == earlier.size and every at in 0..nodes.size { nodes[at].token == earlier[at].token }
}
