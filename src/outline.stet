// Works out what each token is to a translator, from the elements that it's inside.
import ./nesting { Nesting, Scope, is_inline, nestings_of }
import ./tokens { Token }

pub data Node {
  token: Token,
  scope: Scope,
  // For an inline element's start tag, this is the position of its end tag. For a loose one that
  // starts what's kept, it's that of the last node that's kept.
  partner: Size? = none,
  // The text that follows it is kept.
  keeps_next: Bool,
  // It's an inline tag that's stray or misnested, so it's part of its sentence but of no pair.
  is_loose: Bool = false,
  // No passage continues across a boundary.
  is_boundary: Bool = false,
  is_unclosed: Bool,
}

pub fn Node.needs_translating(self) -> Bool { @token.kind is :word and not @scope.is_kept }

// Browsers take </br> for <br>.
pub fn Node.is_line_break(self) -> Bool {
  @token.kind is :empty_tag | :end_tag and @token.text == "br"
}

// It may stand between two sentences, and be part of neither.
pub fn Node.is_gap(self) -> Bool {
  @token.kind is :space | :comment
    or @is_line_break()
    or @token.is_whole_picture()
    or @is_lone_tag()
}

pub fn Node.is_lone_tag(self) -> Bool {
  @is_loose and @partner is none and @token.kind is :start_tag | :end_tag
}

// No word is a boundary, and only start tags have partners.
pub spec fn is_outline(nodes: [Node]) -> Bool {
  every at, node in nodes {
    not (node.token.kind is :word and node.is_boundary)
      and if node.partner is some(end) {
        node.token.kind is :start_tag
          and at < end < nodes.size
          and (node.is_loose or nodes[end].token.kind is :end_tag)
      }
  }
}

pub fn outline(take tokens: List<Token>) -> List<Node> {
  claim result.map(node => node.token) == old tokens
  claim is_outline(result)

  nestings = nestings_of(tokens)
  var nodes = List<Node>(), keeps_next = false
  for at, token in take tokens {
    Nesting { scope, keeping, interrupts_kept, is_unclosed, .. } = nestings[at]
    if keeping is not :unchanged { keeps_next = keeping is :starts }

    // A passage can't mix what's kept with a translate="yes" inside it.
    nodes.push(Node { token, scope, keeps_next, is_boundary: interrupts_kept, is_unclosed })
  }

  mark_boundaries(edit nodes)
  loosen(edit nodes, nestings)
  join_kept(edit nodes, nestings)
  nodes
}

// Pairs the inline tags that have only pairs between them. Every other tag starts as a boundary.
fn mark_boundaries(edit nodes: [Node]) {
  claim have_same_tokens(nodes, old nodes)
  claim if is_outline(old nodes) { is_outline(nodes) }

  var open = List<Size>()
  for at in 0..nodes.size {
    invariant every start in open { start < at and nodes[start].token.kind is :start_tag }

    kind = nodes[at].token.kind
    name = nodes[at].token.text
    is_boundary = match kind {
      :word | :comment => false
      :space => nodes[at].scope.keeps_lines and name.has('\n')
      :declaration => true
      :start_tag | :empty_tag => not is_inline(nodes[at].token, nodes[at].scope)
      :end_tag => not (open.last() is some(start) and nodes[start].token.text == name)
    }

    if is_boundary or nodes[at].is_boundary {
      nodes[at].is_boundary = true
      open.clear()
    } else if kind is :start_tag {
      nodes[at].is_boundary = true  // Until its partner turns up.
      open.push(at)
    } else if kind is :end_tag and open.pop() is some(start) {
      nodes[start].is_boundary = false
      nodes[start].partner = at
    }
  }
}

// An unpaired inline tag stays a boundary only if its element is properly closed, and has another
// boundary inside it, as a link around a heading does.
fn loosen(edit nodes: [Node], nestings: [Nesting]) {
  claim have_same_tokens(nodes, old nodes)
  claim if is_outline(old nodes) { is_outline(nodes) }

  var candidates = Set<Size>(), last_boundary = -1
  for at, node in nodes {
    if not node.is_boundary { continue }

    ends_keeping = node.token.kind is :start_tag and nestings[at].keeping is :ends
    if node.token.kind is not :start_tag | :end_tag
        or not is_inline(node.token, node.scope)
        or ends_keeping {
      last_boundary = at
    } else if nestings[at].opener is some(start) and start <= last_boundary {
      _ = candidates.swap_remove(start)
    } else {
      candidates.add(at)
    }
  }

  for at in candidates.keys() {
    nodes[at].is_boundary = false
    nodes[at].is_loose = not nodes[at].is_line_break()
  }
}

// Gives a partner to each loose tag that starts what's kept, so that all of that becomes one code.
// One that keeps only gaps needs none.
fn join_kept(edit nodes: [Node], nestings: [Nesting]) {
  claim have_same_tokens(nodes, old nodes)
  claim if is_outline(old nodes) { is_outline(nodes) }

  var start: Size? = none
  for at in 0..nodes.size {
    invariant if start is some(first) {
      first < at and nodes[first].token.kind is :start_tag and nodes[first].is_loose
    }

    kind = nodes[at].token.kind
    is_switch = nodes[at].is_loose and nestings[at].keeping is not :unchanged
    if is_switch and kind is :start_tag {
      start = at
    } else if is_switch and kind is :end_tag {
      first = start.take() else {
        nodes[at].is_boundary = true
        continue
      }

      if nodes[first].partner is not none {
        nodes[first].partner = at
        nodes[at].is_loose = false
      }
    } else if nodes[at].is_boundary {
      start = none
    } else if start is some(first) and not nodes[at].is_gap() {
      nodes[first].partner = at
    }
  }
}

spec fn have_same_tokens(nodes: [Node], earlier: [Node]) -> Bool {
  nodes.size == earlier.size and every at in 0..nodes.size { nodes[at].token == earlier[at].token }
}
