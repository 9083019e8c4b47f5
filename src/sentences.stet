// Cuts a page into sentences. When in doubt it doesn't cut, since half a sentence can't be
// translated and two can.
import unicode
import ./outline { Node, is_outline }

// The nodes from `first` up to `end`. Every pair of tags is wholly inside it or wholly outside.
pub data Range { first: Size, end: Size }

pub spec fn covers(ranges: [Range], at: Int) -> Bool {
  any range in ranges { range.first <= at < range.end }
}

pub fn sentences(nodes: [Node]) -> List<Range> {
  proved require is_outline(nodes)

  // No word is left out.
  claim every at, node in nodes {
    if node.token.kind is :word { covers(result, at) }
  }

  var found = List<Range>(), pending = blocks(nodes).reversed()
  while pending.pop() is some(untrimmed) {
    invariant every at, node in nodes {
      if node.token.kind is :word { covers(found, at) or covers(pending, at) }
    }

    range = trimmed(nodes, untrimmed)
    if range.first == range.end { continue }

    // A link or emphasis that's around everything needn't trouble the translator.
    if nodes[range.first].partner == range.end - 1 {
      pending.push(Range { first: range.first + 1, end: range.end - 1 })
      continue
    }

    parts = cut(nodes, range)
    if parts.size == 1 { found.push(range) } else { pending.append(parts.reversed()) }
  }

  found
}

fn blocks(nodes: [Node]) -> List<Range> {
  claim every at, node in nodes { node.is_boundary or covers(result, at) }

  var found = List<Range>(), first = 0
  for at, node in nodes {
    if node.is_boundary {
      found.push(Range { first, end: at })
      first = at + 1
    }
  }

  found + [Range { first, end: nodes.size }]
}

fn is_gap(node: Node) -> Bool {
  node.token.kind is :space | :comment or node.is_line_break() or node.token.is_whole_picture()
}

fn trimmed(nodes: [Node], range: Range) -> Range {
  claim every at, node in nodes {
    if range.first <= at < range.end and node.token.kind is :word {
      result.first <= at < result.end
    }
  }

  var first = range.first, end = range.end
  while first < end and is_gap(nodes[first]) { first += 1 }
  while first < end and is_gap(nodes[end - 1]) { end -= 1 }
  Range { first, end }
}

// Cuts a trimmed range at the gaps between sentences, apart from those inside a pair of tags.
fn cut(nodes: [Node], range: Range) -> List<Range> {
  claim every each in range.first..range.end { covers(result, each) }

  var parts = List<Range>(), first = range.first, at = range.first
  while at < range.end {
    is_new_gap = is_gap(nodes[at]) and not is_gap(nodes[at - 1])
    if is_new_gap and is_between_sentences(nodes[first..at], nodes[at..range.end]) {
      parts.push(Range { first, end: at })
      first = at
    }

    at = (nodes[at].partner else at) + 1
  }

  parts + [Range { first, end: range.end }]
}

fn is_between_sentences(before: [Node], after: [Node]) -> Bool {
  last = before.last_where(node => not is_gap(node) and node.token.kind is not :end_tag)
  next = after.first_where(node => not is_gap(node) and node.token.kind is not :start_tag)
  last is some(a)
    and a.token.kind is :word
    and can_end_sentence(a.token.text)
    and next is some(b)
    and b.token.kind is :word
    and can_start_sentence(b.token.text)
}

const abbreviations: List<Text> = [
  "approx", "art", "ave", "cf", "dept", "dr", "etc", "ext", "incl", "ltd", "mr", "mrs", "ms", "mx",
  "no", "prof", "rd", "ref", "rev", "st", "tel", "vs", "mon", "tue", "tues", "wed", "thu", "thurs",
  "fri", "sat", "sun",
]

fn can_end_sentence(word: Str) -> Bool {
  bare = unicode.trim_where(word, is_quote_or_bracket)
  if bare.ends_with("!") or bare.ends_with("?") { return true }
  stem = bare.strip_suffix(".") else return false

  // This covers initials, "e.g." and "Ph.D.", and the "2." of a numbered step.
  is_abbreviation = abbreviations.has(stem.lower_ascii())
    or stem.cut_last('.').1?.char_count() == 1
    or stem.char_count() == 1
    or (stem.size == 2 and stem.bytes.all(b => b.is_digit()))

  not is_abbreviation
}

fn can_start_sentence(word: Str) -> Bool {
  first = unicode.trim_where(word, is_quote_or_bracket).char_list().first() else return false
  unicode.is_letter(first) and not unicode.is_lower(first)
}

fn is_quote_or_bracket(c: Char) -> Bool {
  c is '"' | '\'' | '(' | ')' | '[' | ']' | '«' | '»' | '\u{2018}'..='\u{201e}'
}
