// Makes a draft from an earlier translation, for a passage in which only the codes have changed.
import ./contacts
import ./links
import ./passages { Code, Passage, Piece }
import ./translations { Translation }

// A translation with a gap for each code, which has that code's position in the source. Ids won't
// do, since they're renumbered when markup takes the place of a contact.
pub data Template { parts: List<Part> }

pub type Part = words(Text) | gap(Size)

pub fn Template.of(translation: Translation) -> Template {
  var positions = Map<Code, Size>()
  for position, code in translation.source.codes() { positions[code] = position }
  Template {
    parts: translation.target.pieces.map(piece => match piece {
      :words(text) => Part.words(text)
      :code(code) => Part.gap(positions[code])
    }),
  }
}

// `earlier` is the source that the template was made from, and `today` has the same shape.
pub fn Template.draft(self, earlier: Passage, today: Passage) -> Passage? {
  claim if result is some(draft) { has_numbers_and_links_of(draft, today) }

  codes = today.codes()
  draft = Passage {
    pieces: @parts.map(part => match part {
      :words(text) => Piece.words(text)
      :gap(position) => Piece.code(codes[position])
    }),
  }

  checked = Translation.checked(today, draft) catch _ { return none }
  if shows_replaced_contact(draft, earlier, today) { none } else { checked.target }
}

pub spec fn has_numbers_and_links_of(draft: Passage, today: Passage) -> Bool {
  is_permutation(today.codes(), draft.codes())
    and is_permutation(contacts.listed(today.shown()), contacts.listed(draft.shown()))
}

// A translator may have typed out a short number as well as copying its code, which isn't refused.
fn shows_replaced_contact(draft: Passage, earlier: Passage, today: Passage) -> Bool {
  unrecognized = links.unrecognized_codes(earlier)
  replacements = today.codes()
  for position, code in earlier.codes() {
    if not unrecognized.has(code) and code.role is not :markup { continue }
    shown = Piece.code(code).shown()
    if shown == Piece.code(replacements[position]).shown() { continue }
    if links.times_shown(draft, shown) > links.times_shown(today, shown) { return true }
  }

  false
}
