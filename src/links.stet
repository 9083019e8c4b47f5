// Finds the contacts that a link both goes to and shows, however little they look like one.
import unicode
import ./characters { is_any_dash, is_space_in_line }
import ./contacts { WithoutIgnorables, run_size }
import ./passages { Code, Passage, Piece }
import ./tokens { Span }

pub type Destination = number(keys: List<Char>) | address(List<Char>)

const recipient_ends = ascii_set(",;<>")
const number_ends = ascii_set(";&")

// Returns what a tel:, sms: or mailto: link goes to, which may be several recipients.
pub fn destinations(href: Str) -> List<Destination> {
  (scheme, some(encoded)) = href.trim().cut('?').0.cut(':') else return []
  recipients = encoded.percent_decode() else copy encoded
  var found = List<Destination>()
  match scheme.lower_ascii()[..] {
    "tel" | "sms" => {
      numbers = recipients[..recipients.find_in(number_ends) else recipients.size]
      for number in numbers.split(',') {
        keys = number.char_list().filter_map(key_of)
        digits = keys.filter(key => key.is_digit())
        if digits.is_empty() { continue }
        found.push_unique(:number(keys))
        found.push_unique(:number(digits))
      }
    }
    "mailto" => for address in recipients.split_in(recipient_ends) {
      if address.has('@') {
        found.push(:address(WithoutIgnorables.of(address.trim()).chars.map(folded)))
      }
    }
    else => {}
  }

  found
}

// The key of a phone that the character stands for.
fn key_of(c: Char) -> Char? {
  if c is '*' | '#' { c } else { Char(u8('0' + try unicode.digit_value(c))) }
}

// Word processors curl an address's apostrophe.
fn folded(c: Char) -> Char {
  if c == '’' { '\'' } else { unicode.fold_char(c) }
}

// Returns where a passage shows what its links go to. `around` is for a link that surrounds it, and
// `inside` is for those in it, by their ids.
pub fn find(
  passage: Passage,
  around: [Destination],
  inside: Map<Text, List<Destination>>,
) -> List<Span> {
  if around.is_empty() and inside.all((_, link) => link.is_empty()) { return [] }

  shown = passage.shown()
  var found = List<Span>(), starts = List<Size>()

  // A link that isn't a pair lasts until the next loose <a> or </a>.
  var unpaired = around, unpaired_start = 0
  for (piece, span) in placed_pieces(passage) {
    :code(code) = piece else continue
    if code.role is :loose and piece.is_edge_of_link() {
      found.append(find_in_link(shown, Span { start: unpaired_start, end: span.start }, unpaired))
      unpaired = inside.get(code.id) else []
      unpaired_start = span.end
    }

    if code.role is :open { starts.push(span.start) }
    if code.role is :close and starts.pop() is some(start) and inside.get(code.id) is some(link) {
      found.append(find_in_link(shown, Span { start, end: span.end }, link))
    }
  }

  found + find_in_link(shown, Span { start: unpaired_start, end: shown.size }, unpaired)
}

// How often the passage shows a number or an address, in its codes or its words.
pub fn times_shown(passage: Passage, contact: Str) -> Size {
  scheme = if contact.has('@') { "mailto" } else { "tel" }
  find(passage, destinations("{scheme}:{contact}"), Map()).size
}

// Pairs each piece with its part of what the passage shows.
fn placed_pieces(passage: Passage) -> List<(Piece, Span)> {
  var end = 0
  passage.pieces.map(piece => {
    start = end
    end += piece.shown().size
    (piece, Span { start, end })
  })
}

fn find_in_link(shown: Str, words: Span, link: [Destination]) -> List<Span> {
  stripped = WithoutIgnorables.of(words.text_in(shown))
  var found = List<Span>()
  for destination in link {
    for at in 0..stripped.chars.size {
      shown_at = match destination {
        :number(keys) => number_at(stripped.chars, at, keys)
        :address(address) => address_at(stripped.chars, at, address)
      }

      (first, end) = shown_at else continue
      span = stripped.span(first, end)
      found.push(Span { start: words.start + span.start, end: words.start + span.end })
    }
  }

  found
}

fn address_at(chars: [Char], first: Int, address: [Char]) -> (Int, Int)? {
  for at, c in address {
    if folded(try chars.get(first + at)) != c { return none }
  }

  (first, first + address.size)
}

// Returns where the number starts and ends, if its first key is at `first`.
fn number_at(chars: [Char], first: Int, keys: [Char]) -> (Int, Int)? {
  var end = first
  for key in keys {
    if end > first { end += run_size(chars[end..], is_divider) }
    if key_of(try chars.get(end)) != key { return none }
    end += 1
  }

  if ends_in_figure(chars[..first]) or continues_figure(chars[end..]) { return none }
  with_plus_and_brackets(chars, first, end)
}

// These two leave the 15 of "9.15" or "15 30" alone, since it's only part of a figure.
fn ends_in_figure(before: [Char]) -> Bool {
  if before is [.., c, mark] and is_point_or_dash(mark) { return unicode.is_digit(c) }
  before.last_where(c => not is_space_in_line(c)) is some(last) and unicode.is_digit(last)
}

fn continues_figure(after: [Char]) -> Bool {
  if after is [mark, c, ..] and is_point_or_dash(mark) { return unicode.is_digit(c) }
  spaces = run_size(after, is_space_in_line)
  if spaces > 0 and is_opening_hours(after[spaces..]) { return false }
  after.get(spaces) is some(next) and unicode.is_digit(next)
}

// As in "24 hours", "7 days" or "9am".
fn is_opening_hours(chars: [Char]) -> Bool {
  size = run_size(chars, unicode.is_digit)
  chars[..size] is ['2', '4'] | ['7'] or (chars.get(size) is some(c) and unicode.is_letter(c))
}

// Widens a number to take in its plus, and the bracket that pairs with one inside it.
fn with_plus_and_brackets(chars: [Char], first: Int, end: Int) -> (Int, Int) {
  outside = chars[..first].find_last_where(c => not is_space_in_line(c) and not is_opening(c))
  start = if outside is some(at) and chars[at] == '+' { at } else { first }
  number = chars[start..end]
  brackets = number.filter(c => is_opening(c) or is_closing(c))
  opens_before = brackets is [inner, ..]
    and is_closing(inner)
    and chars[..start] is [.., outer]
    and is_opening(outer)
  closes_after = brackets is [.., inner]
    and is_opening(inner)
    and chars[end..] is [outer, ..]
    and is_closing(outer)

  (if opens_before { start - 1 } else { start }, if closes_after { end + 1 } else { end })
}

fn is_opening(c: Char) -> Bool { unicode.category(c) is :open_punctuation }
fn is_closing(c: Char) -> Bool { unicode.category(c) is :close_punctuation }
fn is_point_or_dash(c: Char) -> Bool { c is '.' | ',' | ':' or is_any_dash(c) }

fn is_divider(c: Char) -> Bool {
  c.is_space() or c is '.' | '·' | '•' | '/' or is_any_dash(c) or is_opening(c) or is_closing(c)
}

// Returns the codes of the contacts that `contacts.find` misses, which only a link has protected.
// The link may be outside the passage, so these are all that's left to show for it.
pub fn unrecognized_codes(source: Passage) -> Set<Code> {
  var codes = Set<Code>()
  if not source.pieces.any(piece => piece is :code(code) and code.role is :contact) { return codes }

  recognized = contacts.find(source.shown())
  for (piece, span) in placed_pieces(source) {
    next = recognized.get(recognized.partition_point(each => each.end < span.end))
    is_recognized = next is some(found) and found.start <= span.start
    if piece is :code(code) and code.role is :contact and not is_recognized { codes.add(code) }
  }

  codes
}

// `as_read` is longer than `contact` if the words beside it run into it.
pub data Reading { contact: Text, as_read: Text }

// Returns how a passage shows the contacts that have any of these codes.
pub fn readings(passage: Passage, codes: Set<Code>) -> List<Reading> {
  if codes.is_empty() { return [] }

  // Tags may divide a contact into several codes, but it ends with its link.
  var spans = List<Span>()
  pieces = placed_pieces(passage)
  for run in pieces.split_where(((piece, _)) => piece is :words(_) or piece.is_edge_of_link()) {
    if run.any(((piece, _)) => piece is :code(code) and codes.has(code)) {
      spans.push(Span { start: run[0].1.start, end: run[run.size - 1].1.end })
    }
  }

  shown = passage.shown()
  List.filled_by(spans.size, at => {
    before = shown[(spans.get(at - 1)?.start else 0)..spans[at].start]
    after = shown[spans[at].end..(spans.get(at + 1)?.end else shown.size)]
    contact = spans[at].text_in(shown).trim()
    (lead, trail) = spans[at].text_in(shown).cut_text(contact)
    Reading { contact, as_read: contacts.as_read(before + lead, contact, (trail else "") + after) }
  })
}
