// Follows which elements are open at each token, as far as possible as a browser does.
import ./links { Destination }
import ./tokens { Token }

pub data Scope {
  is_kept: Bool = false,                    // Its text stays in the source language, as code does.
  is_plain: Bool = false,                   // It can't hold HTML's inline elements.
  keeps_lines: Bool = false,                // Its line breaks show.
  link: Frozen<List<Destination>>? = none,  // The numbers or addresses that its link goes to.
}

// Whether the text after a token is kept, compared with the text before it.
pub type Keeping = unchanged | starts | ends

// What the elements around a token say about it.
pub data Nesting {
  scope: Scope,
  keeping: Keeping,
  // It starts a translate="yes" element inside one that's kept.
  interrupts_kept: Bool,
  // For an end tag that closes the innermost open element, this is the position of its start tag.
  opener: Size?,
  // It starts a translate="no" element that lacks the end tag it needs, and so runs on to the end
  // of what's around it, or from a heading to the next.
  is_unclosed: Bool = false,
}

pub fn nestings_of(tokens: [Token]) -> List<Nesting> {
  var nestings = List<Nesting>(), open = List<Element>(), missing = MissingEndTags {}
  for at, token in tokens { nestings.push(enter(edit open, edit missing, token, at)) }
  for at in missing.start_tags { nestings[at].is_unclosed = true }
  nestings
}

fn names(list: Str) -> Set<Text> { Set.of(list.words().map(word => copy word)) }

const inline_elements = names("""
  a abbr acronym b bdi bdo big br button cite code data del dfn em font i img input ins kbd label
  mark meter nobr output progress q s samp small span strike strong sub sup time tt u var wbr
  """)

// Custom elements and Word's own are inline too, apart from the <o:p> that ends Word's paragraphs.
pub fn is_inline(tag: Token, scope: Scope) -> Bool {
  is_custom = (tag.text.has('-') or tag.text.has(':')) and tag.text != "o:p" and not scope.is_plain
  inline_elements.has(tag.text) or tag.is_whole_picture() or is_custom
}

const kept_elements = names("code kbd math samp var")
const plain_elements = names("math option svg textarea title")
const line_elements = names("pre textarea")

// `block` is the position of the innermost open element that isn't inline, which may be this one.
// `start_tag` is a position among the tokens.
data Element { name: Text, scope: Scope, block: Size?, start_tag: Size }

// Updates the list of open elements for the token at this position.
fn enter(
  edit open: List<Element>,
  edit missing: MissingEndTags,
  token: Token,
  position: Size,
) -> Nesting {
  was_kept = is_in_kept(open)
  is_start = token.kind is :start_tag | :empty_tag
  while is_start and find_ended(open, token.text) is some(at) {
    missing.end_at_start_tag(open[at..])
    open.truncate(at)
  }

  around = open.last()?.scope else Scope {}
  scope = if is_start { scope_of(token, around) } else { around }
  if token.kind is :start_tag {
    block: Size? = if is_inline(token, scope) { open.last()?.block } else { open.size }
    open.push(Element { name: token.text, scope, block, start_tag: position })
    if translate_mode(token) == "no" and not optional_end_tags.has(token.text) {
      missing.start_tags.add(position)
    }
  }

  var opener: Size? = none
  if token.kind is :end_tag {
    if open.find_last_where(each => closes(token.text, each.name)) is some(at) {
      if at == open.size - 1 { opener = open[at].start_tag }
      _ = missing.start_tags.swap_remove(open[at].start_tag)
      open.truncate(at)
    } else if edit missing.still_open.get(token.text) is some(starts)
        and starts.pop() is some(start) {
      _ = missing.start_tags.swap_remove(start)
    }
  }

  is_kept = is_in_kept(open)
  Nesting {
    scope,
    keeping: if is_kept == was_kept { :unchanged } else if is_kept { :starts } else { :ends },
    interrupts_kept: around.is_kept and not scope.is_kept,
    opener,
  }
}

fn is_in_kept(open: [Element]) -> Bool { open.last()?.scope.is_kept else false }

data MissingEndTags {
  // The start tags of the translate="no" elements that haven't been closed.
  start_tags: Set<Size> = Set(),
  // Those of elements that have ended here but not in a browser, by name.
  still_open: Map<Text, List<Size>> = Map(),
}

// A start tag is no substitute for an end tag that's needed, though one may yet come for these.
fn MissingEndTags.end_at_start_tag(edit self, ended: [Element]) {
  last = ended.find_last_where(each => enclosures.has(each.name)) else return
  for element in ended[..last + 1] {
    @still_open.get_or_insert(element.name, []).push(element.start_tag)
  }
}

// In a browser, a block inside one of these doesn't end the paragraph around it.
const enclosures = names("button foreignobject object select template")

const optional_end_tags = names("""
  body caption colgroup dd dt head html li optgroup option p rb rp rt rtc tbody td tfoot th thead tr
  """)

const headings = names("h1 h2 h3 h4 h5 h6")

fn closes(end_tag: Str, open: Str) -> Bool {
  end_tag == open or (headings.has(end_tag) and headings.has(open))
}

const head_elements = names("base link meta noscript script style template title")
const table_parts = names("colgroup tbody td tfoot th thead tr")

const paragraph_enders = names("""
  address article aside blockquote center dd details dialog dir div dl dt fieldset figcaption figure
  footer form h1 h2 h3 h4 h5 h6 header hgroup hr li main menu nav ol p pre search section summary
  table ul
  """)

// Returns the position of the innermost open element that the next start tag ends.
fn find_ended(open: [Element], next: Str) -> Size? {
  var at = try open.last()?.block
  while not is_ended_by(open[at].name, next) {
    if not reaches_past(open[at].name, next) { return none }
    at = try open[..at].last()?.block
  }

  at
}

// As in a browser, a new cell, item or paragraph ends the last one though this is open inside it.
fn reaches_past(open: Str, next: Str) -> Bool {
  if table_parts.has(next) { return open != "table" }
  if open is "div" | "address" { return next is "li" | "dt" | "dd" }
  paragraph_enders.has(next) and not paragraph_enders.has(open)
}

// HTML lets these elements leave out their end tags.
fn is_ended_by(open: Str, next: Str) -> Bool {
  match open {
    "head" => not head_elements.has(next)
    "p" => paragraph_enders.has(next) or table_parts.has(next)
    "li" => next == "li"
    "dt" | "dd" => next is "dt" | "dd"
    "rt" | "rp" => next is "rt" | "rp"
    "caption" | "colgroup" | "td" | "th" => table_parts.has(next)
    "tr" => next is "tr" | "thead" | "tbody" | "tfoot"
    "thead" | "tbody" | "tfoot" => next is "thead" | "tbody" | "tfoot"
    "option" => next is "option" | "optgroup" | "hr"
    "optgroup" => next is "optgroup" | "hr"
    else => headings.has(open) and headings.has(next)
  }
}

fn translate_mode(tag: Token) -> Text { (tag.attribute("translate") else "").lower_ascii() }

fn scope_of(tag: Token, around: Scope) -> Scope {
  // On a whole page, translate="no" is meant for browsers that offer to translate it by machine.
  is_kept = match translate_mode(tag)[..] {
    "no" => tag.text != "html" and tag.text != "body"
    "yes" => false
    else => around.is_kept or kept_elements.has(tag.text)
  }

  Scope {
    is_kept,
    is_plain: around.is_plain or plain_elements.has(tag.text),
    keeps_lines: around.keeps_lines or line_elements.has(tag.text),
    link: if tag.text == "a" {
      Frozen.of(links.destinations(tag.attribute("href") else ""))
    } else {
      around.link
    },
  }
}
