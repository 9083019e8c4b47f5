// Decides whether what a translator sent back may stand in for a passage.
import unicode
import ./contacts
import ./links
import ./passages { Code, Passage, open_pairs }

// The fields can't be set elsewhere, so every Translation has been through `Translation.checked`.
pub type Translation { pub readonly source: Passage, pub readonly target: Passage }
  // Each link, phone number and emphasis comes back exactly, as often as it went out.
  claim is_permutation(@source.codes(), @target.codes())
  // A reader finds the same contacts in both, so none was typed in, lengthened or pulled apart.
  claim is_permutation(contacts.listed(@source.shown()), contacts.listed(@target.shown()))
  // Links and emphasis are closed in turn, so none can overlap another.
  claim @target.is_nested()

pub type Refusal =
  | missing(Code)
  | added(Code)
  | misplaced(Code)
  | emptied(Code)
  | new_contact(Text)
  | broken_contact(Text)
  | no_words
  | direction_override

pub fn Refusal.reason(self) -> Text {
  match self {
    :missing(code) => "{code.text} is missing or was changed"
    :added(code) => "{code.text} was added or repeated"
    :misplaced(code) => "{code.text} was moved into, out of or across a link or emphasis"
    :emptied(code) => "nothing is left inside {code.text}"
    :new_contact(text) => "{text} is a number or an address that the source doesn't have"
    :broken_contact(text) => "{text} no longer reads as it does in the source"
    :no_words => "it has no words"
    :direction_override => "it has an invisible character that could reverse a number"
  }
}

pub fn Translation.checked(source: Passage, target: Passage) -> Translation {
  claim if succeeds { result.source == source and result.target == target }

  // A passage that comes back as it went out is accepted.
  claim if target == source and source.is_nested() and source.has_letters() { succeeds }

  sent = source.codes()
  returned = target.codes()
  if first_extra(sent, returned) is some(code) { fail Refusal.missing(code) }
  if first_extra(returned, sent) is some(code) { fail Refusal.added(code) }

  sent_places = places(source)
  for code, place in places(target) {
    sent_place = sent_places.get(code) else fail Refusal.misplaced(code)
    if place.parent != sent_place.parent { fail Refusal.misplaced(code) }
    if place.is_empty and not sent_place.is_empty { fail Refusal.emptied(code) }
  }

  sent_contacts = contacts.listed(source.shown())
  returned_contacts = contacts.listed(target.shown())
  if first_extra(returned_contacts, sent_contacts) is some(text) { fail Refusal.new_contact(text) }
  if first_extra(sent_contacts, returned_contacts) is some(text) {
    fail Refusal.broken_contact(text)
  }

  check_linked_contacts(source, target)
  if not target.has_letters() { fail Refusal.no_words }
  if first_extra(overrides(target), overrides(source)) is not none {
    fail Refusal.direction_override
  }

  Translation { source, target }
}

// A contact that only its link gives away mustn't be pulled apart or lengthened either.
fn check_linked_contacts(source: Passage, target: Passage) {
  codes = links.unrecognized_codes(source)
  sent = links.readings(source, codes)
  returned = links.readings(target, codes)
  if first_extra(sent.map(each => each.contact), returned.map(each => each.contact)) is some(text) {
    fail Refusal.broken_contact(text)
  }

  if first_extra(lengthened(returned), lengthened(sent)) is some(text) {
    fail Refusal.new_contact(text)
  }
}

fn lengthened(readings: [links.Reading]) -> List<Text> {
  readings.filter(each => each.as_read != each.contact).map(each => each.as_read)
}

// Returns an item that `items` has more often than `allowed` does.
fn first_extra<T: Key + Copy>(items: [T], allowed: [T]) -> T? {
  claim if result is none {
    every item in items { items.count_of(item) <= allowed.count_of(item) }
  }

  claim if result is some(item) { items.count_of(item) > allowed.count_of(item) }

  counts = counted(items)
  allowed_counts = counted(allowed)
  for item in items {
    if (counts.get(item) else 0) > (allowed_counts.get(item) else 0) { return item }
  }

  none
}

fn counted<T: Key + Copy>(items: [T]) -> Map<T, Int> {
  claim every item: T { (result.get(item) else 0) == items.count_of(item) }

  var counts = Map<T, Int>()
  for item in items { counts.increment(item) }
  counts
}

// `parent` is the id of the link or emphasis that a code is directly inside. Keeping that stops two
// phone links from swapping their numbers.
data Place { parent: Text?, is_empty: Bool = false }

// Returns the place of each code but the closing ones, and fails unless the pairs nest.
fn places(passage: Passage) -> Map<Code, Place> {
  claim succeeds == passage.is_nested()

  var found = Map<Code, Place>(), open = List<(Code, Int)>(), visible_count = 0
  for at, piece in passage.pieces {
    invariant open_pairs(passage.pieces[..at]) == open.map(each => each.0.id)

    proof passages.nests_throughout(passage.pieces, at + 1)

    match piece {
      :words(text) => if text.char_list().any(is_visible) { visible_count += 1 }
      :code(code) if code.role is :close => {
        (opening, count_before) = open.pop() else fail Refusal.misplaced(code)
        if opening.id != code.id { fail Refusal.misplaced(code) }
        parent = open.last()?.0.id
        found[opening] = Place { parent, is_empty: visible_count == count_before }
      }
      :code(code) if code.role is :open => open.push((code, visible_count))
      :code(code) => {
        found[code] = Place { parent: open.last()?.0.id }
        if not is_break_or_comment(code.text) { visible_count += 1 }
      }
    }
  }

  found
}

const tag_ends = ascii_set("/>")

fn is_break_or_comment(markup: Str) -> Bool {
  markup.starts_with("<!")
    or markup.cut(' ').0.trim_end_chars(tag_ends).lower_ascii()[..] is "<br" | "<wbr"
}

fn is_visible(c: Char) -> Bool { not c.is_space() and not unicode.is_default_ignorable(c) }

fn overrides(passage: Passage) -> List<Char> {
  passage.shown().char_list().filter(c => c is '\u{202d}' | '\u{202e}')
}
