// Finds contacts in running text: phone numbers, web addresses and e-mail addresses.
import unicode
import ./characters { is_ignorable, is_short_dash, is_space_in_line }
import ./tokens { Span }

// Ignorable characters don't interrupt a contact. This has a text's others, and where each one is.
pub data WithoutIgnorables { chars: List<Char> = [], offsets: List<Int> = [] }

pub fn WithoutIgnorables.of(text: Str) -> WithoutIgnorables {
  var stripped = WithoutIgnorables {}
  for (offset, c) in unicode.char_indices(text) {
    if is_ignorable(c) { continue }
    stripped.chars.push(c)
    stripped.offsets.push(offset)
  }

  stripped
}

pub fn WithoutIgnorables.span(self, first: Int, end: Int) -> Span {
  Span { start: @offsets[first], end: @offsets[end - 1] + @chars[end - 1].utf8_size() }
}

// Returns where the contacts are, in order.
pub fn find(text: Str) -> List<Span> {
  stripped = WithoutIgnorables.of(text)
  chars = stripped.chars
  var found = List<Span>(), at = 0, name_end = 0
  while at < chars.size {
    var size = 0
    if at >= name_end and is_latin_or_digit(chars[at]) {
      name_end = at + run_size(chars[at..], is_name_char)
      size = address_size(chars[at..])
    }

    if size == 0 { size = service_code_size(chars[at..]) }
    if size == 0 { size = number_size(chars[at..]) }
    if size > 0 { found.push(stripped.span(at, at + size)) }

    at += max(size, 1)
  }

  found
}

pub fn listed(text: Str) -> List<Text> { find(text).map(span => copy span.text_in(text)) }

// Puts contacts in order, and makes one of any that overlap.
pub fn merged(spans: [Span]) -> List<Span> {
  var found = List<Span>()
  for span in spans.sorted_by(each => each.start) {
    if edit found.last() is some(last) and span.start < last.end {
      last = Span { start: last.start, end: max(last.end, span.end) }
    } else {
      found.push(span)
    }
  }

  found
}

// Returns a contact that `find` may miss, with all that a reader would take for part of it. That's
// whatever would lengthen an ordinary contact in its place, and any letters of its own script.
pub fn as_read(before: Str, contact: Str, after: Str) -> Text {
  stand_in = if contact.has('@') { "a@b.org" } else { "999" }
  stand_in_end = before.size + stand_in.size
  chars = contact.char_list()
  var start = unicode.split_suffix_where(before, c => are_letters_alike(c, chars.first())).0.size
  var end = unicode.split_prefix_where(after, c => are_letters_alike(c, chars.last())).0.size
  for span in find("{before}{stand_in}{after}") {
    if span.end <= before.size or span.start >= stand_in_end { continue }
    start = min(start, span.start)
    end = max(end, span.end - stand_in_end)
  }

  "{before[start..]}{contact}{after[..end]}"
}

fn are_letters_alike(c: Char, other: Char?) -> Bool {
  other is some(edge)
    and [c, edge].all(unicode.is_letter)
    and unicode.script(c) == unicode.script(edge)
}

pub fn run_size(chars: [Char], belongs: fn(Char) -> Bool) -> Int {
  chars.find_where(c => not belongs(c)) else chars.size
}

fn text_of(chars: [Char]) -> Text {
  var text = ""
  for c in chars { text.push_char(c) }
  text
}

// Returns the size of the phone number that `chars` starts with, or 0. That's any number with three
// digits in a row or five in all, which leaves "9.30" and "10-12" to the translator.
fn number_size(chars: [Char]) -> Int {
  var at = if chars is ['+', ..] { 1 } else { 0 }
  var end = 0, digit_count = 0, is_long = is_spelled_out(chars), was_bracketed = false
  loop {
    is_bracketed = chars.get(at) == '('

    // Otherwise "(1)(2)(3)…" would be read to its end from each of its brackets.
    if is_bracketed and was_bracketed { break }
    was_bracketed = is_bracketed

    group = chars[at..at + group_size(chars[at..])]
    digits = group.count(unicode.is_digit)
    if digits == 0 { break }

    at += group.size
    digit_count += digits
    if digits >= 3 or digit_count >= 5 { is_long = true }
    if is_long and not is_bracketed { end = at }
    at += joiner_size(chars[at..])
    if is_space_in_line(chars[at - 1]) and is_numbered_host(chars[at..]) { break }
  }

  end
}

// As in "9-1-1".
fn is_spelled_out(chars: [Char]) -> Bool {
  chars is [a, first_mark, b, second_mark, c, ..]
    and [a, b, c].all(unicode.is_digit)
    and [first_mark, second_mark].all(is_short_dash)
    and run_size(chars[4..], unicode.is_digit) == 1
}

// As in "111.nhs.uk".
fn is_numbered_host(chars: [Char]) -> Bool {
  chars.get(run_size(chars, unicode.is_digit)) == '.' and address_size(chars) > 0
}

// A group is a run of digits, or a code in brackets such as "(+49 30)".
fn group_size(chars: [Char]) -> Int {
  if chars is not ['(', ..] { return run_size(chars, unicode.is_digit) }
  end = 1 + run_size(chars[1..], c => unicode.is_digit(c) or is_space_in_line(c) or c == '+')
  if chars.get(end) == ')' { end + 1 } else { 0 }
}

// What may stand between two groups: spaces, with or without a dash or a slash, or else a bare dot
// or comma.
fn joiner_size(chars: [Char]) -> Int {
  if chars is ['.' | ',' | '·' | '•', ..] { return 1 }
  spaces = run_size(chars, is_space_in_line)
  has_mark = chars.get(spaces) is some(c) and (is_short_dash(c) or c == '/')
  if has_mark { spaces + 1 + run_size(chars[spaces + 1..], is_space_in_line) } else { spaces }
}

const max_service_code_size = 182  // This limit comes from the USSD standard.

// Returns the size of the code such as "*120*1#" that `chars` starts with, or 0.
fn service_code_size(chars: [Char]) -> Int {
  if chars is not ['*' | '#', ..] { return 0 }
  size =
    run_size(chars.first_items(max_service_code_size), c => unicode.is_digit(c) or c is '*' | '#')
  if chars[size - 1] == '#' and chars[..size].any(unicode.is_digit) { size } else { 0 }
}

// Returns the size of the web or e-mail address that `chars` starts with, or 0.
fn address_size(chars: [Char]) -> Int {
  name_size = run_size(chars, is_name_char)
  rest = chars[name_size..]
  if rest is [':', '/', '/', ..] { return name_size + path_size(rest) }

  has_path = rest is ['/' | '?' | '#', ..] or rest is [':', '0'..='9', ..]
  name = text_of(chars[..name_size])
  host = host_in(name, has_path) else return 0
  if has_path and host == name { name_size + path_size(rest) } else { host.char_count() }
}

const common_domains: List<Text> = ["com", "edu", "gov", "info", "int", "net", "org", "uk"]

// Returns the start of `name`, if that's a host or an e-mail address. It leaves out a full stop, or
// the ending of "GOV.UK-approved". Abbreviations such as "e.g." and "EE.UU." aren't hosts.
fn host_in(name: Str, has_path: Bool) -> Str? {
  (before, some(ending)) = name.trim_end_chars(".").cut_last('.') else return none
  domain = ending.cut('-').0
  is_domain = domain.size >= 2
    and (domain.bytes.all(b => b is 'a'..='z') or domain.bytes.all(b => b is 'A'..='Z'))
  is_host = before.has('@')
    or before.lower_ascii().starts_with("www.")
    or common_domains.has(domain.lower_ascii())
    or (is_domain and (before.size >= 3 or has_path))
  if is_host and not before.ends_with(".") { name[..before.size + 1 + domain.size] } else { none }
}

// Punctuation at the end of a path belongs to the sentence, as does a bracket that it didn't open.
fn path_size(chars: [Char]) -> Int {
  var size = 0, depth = 0
  for at, c in chars {
    if c is '(' | '[' { depth += 1 } else if c is ')' | ']' { depth -= 1 }
    if depth < 0 or not is_path_char(c) { break }
    if c is not '.' | ',' | ';' | ':' | '!' | '?' { size = at + 1 }
  }

  size
}

fn is_latin_or_digit(c: Char) -> Bool { c.is_digit() or (c <= '\u{24f}' and unicode.is_letter(c)) }

fn is_name_char(c: Char) -> Bool { is_latin_or_digit(c) or c is '.' | '-' | '_' | '+' | '@' }

// The scripts from Thai on include those that put no space after an address, such as Chinese.
fn is_path_char(c: Char) -> Bool {
  if c is '<' | '>' | '"' | '\'' { return false }
  is_mark = unicode.category(c) is :nonspacing_mark | :spacing_mark
  c is '!'..='~' or (c < '\u{e00}' and (unicode.is_letter(c) or is_mark))
}
