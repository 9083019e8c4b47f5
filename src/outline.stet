// Works out what each token is to a translator: part of a sentence, or a boundary between them.
import ./nesting { Nesting, Scope, is_inline, nestings_of }
import ./tokens { Token }

// `is_unclosed` is as in Nesting, and has no bearing on the role.
pub data Node { token: Token, scope: Scope, role: NodeRole, is_unclosed: Bool }

pub type NodeRole =
  // A word, a space, a comment, or something whole such as a picture or a line break.
  | content
  // No passage continues across it.
  | boundary
  // An inline tag that's stray or misnested, and so is a code by itself.
  | loose
  // A loose end tag that's a boundary too, since the text is kept on just one side of it, and no
  // kept run ends there.
  | loose_boundary
  // The start of an inline element that's properly closed, with only content and pairs inside it.
  | pair_start(Group)
  // The start of an inline element that's kept but isn't a pair. All that it keeps in its block is
  // one code, whether or not an end tag follows.
  | kept_run_start(Group)
  // The end tag of a pair or a kept run.
  | group_end

// The nodes that stay in one sentence with a start tag. Its contents stop before `contents_end`,
// and the whole of it before `end`. Those are the same if it has no end tag.
pub data Group { contents_end: Size, end: Size }

fn closed_by(end_tag: Size) -> Group { Group { contents_end: end_tag, end: end_tag + 1 } }
fn running_through(last: Size) -> Group { Group { contents_end: last + 1, end: last + 1 } }

// Returns the group that it starts.
pub fn Node.group(self) -> Group? {
  if @role is :pair_start(group) | :kept_run_start(group) { group } else { none }
}

pub fn Node.is_boundary(self) -> Bool { @role is :boundary | :loose_boundary }
pub fn Node.is_loose(self) -> Bool { @role is :loose | :loose_boundary }
pub fn Node.needs_translating(self) -> Bool { @token.kind is :word and not @scope.is_kept }

// It may stand between two sentences, and be part of neither.
pub fn Node.is_gap(self) -> Bool {
  match @token.kind {
    :word | :declaration => false
    :space | :comment => true
    :empty_tag => @token.is_line_break() or @token.is_whole_picture()
    :start_tag | :end_tag => @token.is_line_break() or @is_loose()
  }
}

pub spec fn is_outline(nodes: [Node]) -> Bool {
  every at, node in nodes {
    // No word is a boundary.
    (node.token.kind is not :word or node.role is :content)
      // A group is a start tag, its contents and an end tag, which only a kept run may lack.
      and if node.group() is some(group) {
        node.token.kind is :start_tag
          and at + 1 < group.end <= nodes.size
          and ((group.contents_end == group.end - 1 and nodes[group.end - 1].token.kind is :end_tag)
            or (group.contents_end == group.end and node.role is :kept_run_start(_)))
      }
  }
}

// Each inline start or end tag begins as a loose one. Three passes then give other roles to some of
// those that are still loose, so that no pass undoes another's work.
pub fn outline(take tokens: List<Token>) -> List<Node> {
  claim result.map(node => node.token) == old tokens
  claim is_outline(result)

  nestings = nestings_of(tokens)
  var nodes = List<Node>()
  for at, token in take tokens {
    Nesting { scope, is_unclosed, .. } = nestings[at]
    role = first_role(token, nestings[at])
    nodes.push(Node { token, scope, role, is_unclosed })
  }

  find_pairs(edit nodes, nestings)
  find_inline_boundaries(edit nodes, nestings)
  find_kept_runs(edit nodes, nestings)
  nodes
}

fn first_role(token: Token, nesting: Nesting) -> NodeRole {
  is_boundary = match token.kind {
    :word | :comment => false
    :space => nesting.scope.keeps_lines and token.text.has('\n')
    :declaration => true
    :empty_tag => nesting.interrupts_kept or not is_inline(token, nesting.scope)
    :start_tag | :end_tag => not is_inline(token, nesting.scope)
  }

  if is_boundary { return :boundary }
  if token.kind is :start_tag | :end_tag and not token.is_line_break() { :loose } else { :content }
}

fn find_pairs(edit nodes: [Node], nestings: [Nesting]) {
  claim have_same_tokens(nodes, old nodes)
  claim if is_outline(old nodes) { is_outline(nodes) }

  var open = List<Size>()
  for at in 0..nodes.size {
    invariant every start in open { start < at and nodes[start].token.kind is :start_tag }

    kind = nodes[at].token.kind
    if nodes[at].is_boundary() or nestings[at].interrupts_kept {
      open.clear()
    } else if kind is :start_tag {
      open.push(at)
    } else if kind is :end_tag {
      if open.pop() is some(start) and nodes[start].token.text == nodes[at].token.text {
        nodes[start].role = :pair_start(closed_by(at))
        nodes[at].role = :group_end
      } else {
        open.clear()
      }
    }
  }
}

// An inline element's tags are boundaries if it's properly closed around another boundary, as a
// link around a heading is. So is a start tag that ends what's kept, since a passage can't mix that
// with a translate="yes" inside it.
fn find_inline_boundaries(edit nodes: [Node], nestings: [Nesting]) {
  claim have_same_tokens(nodes, old nodes)
  claim if is_outline(old nodes) { is_outline(nodes) }

  var last_boundary = -1
  for at in 0..nodes.size {
    ends_kept = nodes[at].token.kind is :start_tag and nestings[at].keeping is :ends
    if nodes[at].role is :loose and ends_kept { nodes[at].role = :boundary }
    if nodes[at].is_boundary() { last_boundary = at }

    if nodes[at].role is :loose and nestings[at].opener is some(start) and start <= last_boundary {
      if nodes[start].role is :loose { nodes[start].role = :boundary }
      nodes[at].role = :boundary
    }
  }
}

// A run reaches its end tag, or else the last node that's kept and isn't a gap. An element that
// keeps only gaps makes no run, and its tags stay loose.
fn find_kept_runs(edit nodes: [Node], nestings: [Nesting]) {
  claim have_same_tokens(nodes, old nodes)
  claim if is_outline(old nodes) { is_outline(nodes) }

  var open: Size? = none
  for at in 0..nodes.size {
    invariant if open is some(start) { start < at and nodes[start].token.kind is :start_tag }

    kind = nodes[at].token.kind
    changes_keeping = nodes[at].role is :loose and nestings[at].keeping is not :unchanged
    if changes_keeping and kind is :start_tag {
      open = at
    } else if changes_keeping and kind is :end_tag {
      start = open.take() else {
        nodes[at].role = :loose_boundary
        continue
      }

      if nodes[start].role is :kept_run_start(_) {
        nodes[start].role = :kept_run_start(closed_by(at))
        nodes[at].role = :group_end
      }
    } else if nodes[at].is_boundary() {
      open = none
    } else if open is some(start) and not nodes[at].is_gap() {
      nodes[start].role = :kept_run_start(running_through(at))
    }
  }
}

spec fn have_same_tokens(nodes: [Node], earlier: [Node]) -> Bool {
  nodes.size == earlier.size and every at in 0..nodes.size { nodes[at].token == earlier[at].token }
}
