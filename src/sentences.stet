// Cuts a page into sentences. When in doubt it doesn't cut, since half a sentence can't be
// translated and two can.
import unicode
import ./contacts
import ./outline { Node, is_outline }

// The nodes from `first` up to `end`. Every pair of tags is wholly inside it or wholly outside.
pub data Range { first: Size, end: Size }

pub spec fn covers(ranges: [Range], at: Int) -> Bool {
  any range in ranges { range.first <= at < range.end }
}

pub fn sentences(nodes: [Node]) -> List<Range> {
  proved require is_outline(nodes)

  // No word is left out.
  claim every at, node in nodes {
    if node.token.kind is :word { covers(result, at) }
  }

  var found = List<Range>(), pending = blocks(nodes).reversed()
  while pending.pop() is some(untrimmed) {
    invariant every at, node in nodes {
      if node.token.kind is :word { covers(found, at) or covers(pending, at) }
    }

    range = trimmed(nodes, untrimmed)
    if range.first == range.end { continue }

    // A link or emphasis that's around everything needn't trouble the translator.
    if nodes[range.first].group() is some(group) and group.end == range.end {
      pending.push(Range { first: range.first + 1, end: group.contents_end })
      continue
    }

    parts = cut(nodes, range)
    if parts.size == 1 {
      found.push(with_own_tags(nodes, range, found.last()?.end else 0))
    } else {
      pending.append(parts.reversed())
    }
  }

  found
}

fn blocks(nodes: [Node]) -> List<Range> {
  claim every at, node in nodes { node.is_boundary() or covers(result, at) }

  var found = List<Range>(), first = 0
  for at, node in nodes {
    if node.is_boundary() {
      found.push(Range { first, end: at })
      first = at + 1
    }
  }

  found + [Range { first, end: nodes.size }]
}

// Takes in the loose tags at a sentence's ends whose other ends are inside it, so that a translator
// can move the words that they apply to.
fn with_own_tags(nodes: [Node], range: Range, previous_end: Size) -> Range {
  claim result.first <= range.first and range.end <= result.end

  inside = Set.of(
    nodes[range.first..range.end]
      .filter(node => node.is_loose())
      .map(node => (node.token.kind, node.token.text))
  )
  if inside.is_empty() { return range }

  var wider = range
  for at in reverse previous_end..range.first {
    if not takes_no_room(nodes[at]) { break }
    if nodes[at].token.kind is :start_tag and inside.has((:end_tag, nodes[at].token.text)) {
      wider.first = at
    }
  }

  for at in range.end..nodes.size {
    if not takes_no_room(nodes[at]) { break }
    if nodes[at].token.kind is :end_tag and inside.has((:start_tag, nodes[at].token.text)) {
      wider.end = at + 1
    }
  }

  wider
}

fn takes_no_room(node: Node) -> Bool { node.is_loose() or node.token.kind is :comment }

fn trimmed(nodes: [Node], range: Range) -> Range {
  claim every at, node in nodes {
    if range.first <= at < range.end and node.token.kind is :word {
      result.first <= at < result.end
    }
  }

  var first = range.first, end = range.end
  while first < end and nodes[first].is_gap() { first += 1 }
  while first < end and nodes[end - 1].is_gap() { end -= 1 }
  Range { first, end }
}

// Cuts a trimmed range at the gaps between sentences, apart from those inside a pair of tags.
fn cut(nodes: [Node], range: Range) -> List<Range> {
  claim every each in range.first..range.end { covers(result, each) }

  var parts = List<Range>(), first = range.first, at = range.first
  while at < range.end {
    is_new_gap = nodes[at].is_gap() and not nodes[at - 1].is_gap()
    if is_new_gap and is_between_sentences(nodes[first..at], nodes[at..range.end]) {
      parts.push(Range { first, end: at })
      first = at
    }

    at = nodes[at].group()?.end else (at + 1)
  }

  parts + [Range { first, end: range.end }]
}

fn is_between_sentences(before: [Node], after: [Node]) -> Bool {
  last = before.find_last_where(node => not node.is_gap() and node.token.kind is not :end_tag)
    else return false
  next = after.find_where(node => not node.is_gap() and node.token.kind is not :start_tag)
    else return false
  if before[last].token.kind is not :word or after[next].token.kind is not :word { return false }

  // Loose tags don't divide a word. This saves joining up a long one at each of them.
  ends_in_mark = before[last].token.text.char_list().last() is some(c)
    and (c is '.' | '!' | '?' or is_quote_or_bracket(c))
  if not ends_in_mark { return false }

  word_start = 1 + (before[..last].find_last_where(is_outside_word) else -1)
  word_end = next + (after[next..].find_where(is_outside_word) else after.size - next)
  ending = word_in(before[word_start..last + 1])
  opening = word_in(after[next..word_end])
  has_room = after[..next].any(node => node.is_gap() and not node.is_loose())
  can_end_sentence(ending)
    and can_start_sentence(opening)
    and (has_room or not is_one_word(ending, opening))
}

fn is_outside_word(node: Node) -> Bool { node.token.kind is not :word and not node.is_loose() }

fn word_in(nodes: [Node]) -> Text {
  nodes.filter(node => node.token.kind is :word).map(node => node.token.text).join("")
}

// As in "GOV.UK" and "Ph.D.", but not "Stop!Wait".
fn is_one_word(first: Str, second: Str) -> Bool {
  second.cut('.').0.char_count() == 1
    or contacts.find(first + second).any(span => span.start < first.size < span.end)
}

const abbreviations: List<Text> = [
  "approx", "art", "ave", "cf", "dept", "dr", "etc", "ext", "incl", "ltd", "mr", "mrs", "ms", "mx",
  "no", "prof", "rd", "ref", "rev", "st", "tel", "vs", "mon", "tue", "tues", "wed", "thu", "thurs",
  "fri", "sat", "sun",
]

fn can_end_sentence(word: Str) -> Bool {
  bare = unicode.trim_where(word, is_quote_or_bracket)
  if bare.ends_with("!") or bare.ends_with("?") { return true }
  stem = bare.strip_suffix(".") else return false

  // This covers initials, "e.g." and "Ph.D.", and the "2." of a numbered step.
  is_abbreviation = abbreviations.has(stem.lower_ascii())
    or stem.cut_last('.').1?.char_count() == 1
    or stem.char_count() == 1
    or (stem.size == 2 and stem.bytes.all(b => b.is_digit()))

  not is_abbreviation
}

fn can_start_sentence(word: Str) -> Bool {
  first = unicode.trim_where(word, is_quote_or_bracket).char_list().first() else return false
  unicode.is_letter(first) and not unicode.is_lower(first)
}

fn is_quote_or_bracket(c: Char) -> Bool {
  c is '"' | '\'' | '(' | ')' | '[' | ']' | '«' | '»' | '\u{2018}'..='\u{201e}'
}
