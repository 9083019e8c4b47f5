// Decides whether what a translator sent back may stand in for a passage.
import ./characters { is_space_or_ignorable }
import ./contacts
import ./links
import ./loose
import ./passages { Code, Passage, Piece, open_pairs, tag_name }

// The fields can't be set elsewhere, so every Translation has been through `Translation.checked`.
pub type Translation { pub readonly source: Passage, pub readonly target: Passage }
  // Each link, phone number and emphasis comes back exactly, as often as it went out.
  claim is_permutation(@source.codes(), @target.codes())
  // A reader finds the same contacts in both, so none was typed in, lengthened or pulled apart.
  claim is_permutation(contacts.listed(@source.shown()), contacts.listed(@target.shown()))
  // Links and emphasis are closed in turn, so none can overlap another.
  claim @target.is_nested()
  // Stray and misnested tags keep their order, so each still starts or ends what it did.
  claim loose.ordered_codes(@source) == loose.ordered_codes(@target)

pub type Refusal =
  | missing(Code)
  | added(Code)
  | misplaced(Code)
  | emptied(Code)
  | new_contact(Text)
  | broken_contact(Text)
  | no_words
  | direction_override

pub fn Refusal.reason(self) -> Text {
  match self {
    :missing(code) => "{code.text} is missing or was changed"
    :added(code) => "{code.text} was added or repeated"
    :misplaced(code) => "{code.text} was moved into, out of or across a link or emphasis"
    :emptied(code) => "nothing is left inside {code.text}"
    :new_contact(text) => "{text} is a number or an address that the source doesn't have"
    :broken_contact(text) => "{text} no longer reads as it does in the source"
    :no_words => "it has no words"
    :direction_override => "it has an invisible character that could reverse a number"
  }
}

pub fn Translation.checked(source: Passage, target: Passage) -> Translation {
  claim if succeeds { result.source == source and result.target == target }

  // A passage that comes back as it went out is accepted.
  claim if target == source and source.is_nested() and source.has_letters() { succeeds }

  sent = source.codes()
  returned = target.codes()
  if first_extra(sent, returned) is some(code) { fail Refusal.missing(code) }
  if first_extra(returned, sent) is some(code) { fail Refusal.added(code) }

  sent_places = places(source)
  for code, place in places(target) {
    sent_place = sent_places.get(code) else fail Refusal.misplaced(code)
    if place.parent != sent_place.parent { fail Refusal.misplaced(code) }
    if place.is_empty and not sent_place.is_empty { fail Refusal.emptied(code) }
  }

  check_loose_tags(source, target)
  sent_contacts = contacts.listed(source.shown())
  returned_contacts = contacts.listed(target.shown())
  if first_extra(returned_contacts, sent_contacts) is some(text) { fail Refusal.new_contact(text) }
  if first_extra(sent_contacts, returned_contacts) is some(text) {
    fail Refusal.broken_contact(text)
  }

  check_linked_contacts(source, target)
  if not target.has_letters() { fail Refusal.no_words }
  if first_extra(overrides(target), overrides(source)) is not none {
    fail Refusal.direction_override
  }

  Translation { source, target }
}

// Loose tags keep their order, and what's between them is checked as it is for a pair.
fn check_loose_tags(source: Passage, target: Passage) {
  sent = loose.ordered_codes(source)
  returned = loose.ordered_codes(target)
  if returned != sent { fail Refusal.misplaced(first_moved(returned, sent)) }
  if sent.is_empty() { return }

  if first_extra(loose.surroundings(target), loose.surroundings(source)) is some(moved) {
    fail Refusal.misplaced(moved.code)
  }

  if first_extra(empty_elements(target), empty_elements(source)) is some(code) {
    fail Refusal.emptied(code)
  }
}

fn first_moved(returned: [Code], sent: [Code]) -> Code {
  for at, code in returned {
    if sent.get(at) != code { return code }
  }

  panic("the lists have the same codes in different orders")
}

fn empty_elements(passage: Passage) -> List<Code> {
  passage.extents_without(is_something).map(extent => extent.start_tag)
}

// A contact that only its link gives away mustn't be pulled apart or lengthened either.
fn check_linked_contacts(source: Passage, target: Passage) {
  codes = links.unrecognized_codes(source)
  sent = links.readings(source, codes)
  returned = links.readings(target, codes)
  if first_extra(sent.map(each => each.contact), returned.map(each => each.contact)) is some(text) {
    fail Refusal.broken_contact(text)
  }

  if first_extra(lengthened(returned), lengthened(sent)) is some(text) {
    fail Refusal.new_contact(text)
  }
}

fn lengthened(readings: [links.Reading]) -> List<Text> {
  readings.filter(each => each.as_read != each.contact).map(each => each.as_read)
}

// Returns an item that `items` has more often than `allowed` does.
fn first_extra<T: Key + Copy>(items: [T], allowed: [T]) -> T? {
  claim if result is none {
    every item in items { items.count_of(item) <= allowed.count_of(item) }
  }

  claim if result is some(item) { items.count_of(item) > allowed.count_of(item) }

  counts = counted(items)
  allowed_counts = counted(allowed)
  for item in items {
    if (counts.get(item) else 0) > (allowed_counts.get(item) else 0) { return item }
  }

  none
}

fn counted<T: Key + Copy>(items: [T]) -> Map<T, Int> {
  claim every item: T { (result.get(item) else 0) == items.count_of(item) }

  var counts = Map<T, Int>()
  for item in items { counts.increment(item) }
  counts
}

// `parent` is the id of the link or emphasis that a code is directly inside. Keeping that stops two
// phone links from swapping their numbers.
data Place { parent: Text?, is_empty: Bool = false }

// Returns the place of each code but the closing ones, and fails unless the pairs nest.
fn places(passage: Passage) -> Map<Code, Place> {
  claim succeeds == passage.is_nested()

  var found = Map<Code, Place>(), open = List<(Code, Int)>(), visible_count = 0
  for at, piece in passage.pieces {
    invariant open_pairs(passage.pieces[..at]) == open.map(each => each.0.id)

    proof passages.nests_throughout(passage.pieces, at + 1)

    match piece {
      :words(_) => {}
      :code(code) if code.role is :close => {
        (opening, count_before) = open.pop() else fail Refusal.misplaced(code)
        if opening.id != code.id { fail Refusal.misplaced(code) }
        parent = open.last()?.0.id
        found[opening] = Place { parent, is_empty: visible_count == count_before }
      }
      :code(code) if code.role is :open => open.push((code, visible_count))
      :code(code) => found[code] = Place { parent: open.last()?.0.id }
    }

    if is_something(piece) { visible_count += 1 }
  }

  found
}

// Whether a reader could see it, or click on it.
fn is_something(piece: Piece) -> Bool {
  match piece {
    :words(text) => not text.chars.all(is_space_or_ignorable)
    :code(code) => match code.role {
      :open | :close | :loose => false
      :markup => not code.text.starts_with("<!") and tag_name(code.text)[..] is not "br" | "wbr"
      :contact => true
    }
  }
}

fn overrides(passage: Passage) -> List<Char> {
  passage.shown().char_list().filter(c => c is '\u{202d}' | '\u{202e}')
}
