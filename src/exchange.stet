// Decides what goes out to translators, and what is taken from the units that they return.
import codec
import json
import sha256
import ./changes
import ./drafts { has_numbers_and_links_of }
import ./history { History }
import ./languages { Language }
import ./memory { Memory, Pair, Standing, passes }
import ./pages { Leaflet }
import ./passages { Passage, single_line }
import ./suggestions { Candidates }
import ./translations { Refusal }
import ./xliff { Section, Unit }

// The id is a digest of the wording, which shows whether a returned unit's source was edited.
fn unit_id(source: Passage) -> Text { codec.hex(sha256.sha256(json.encode(source))[..12]) }

// After pruning, similar wording may offer a passage a translation like one that it once had. It
// then goes out under this id, or the offer could come back just as the earlier file's unit does.
fn second_id(source: Passage) -> Text { codec.hex(sha256.sha256(unit_id(source))[..12]) }

type WhichId = first | second

// Returns none if the id isn't one of this source's.
fn which_id(id: Str, source: Passage) -> WhichId? {
  if id == unit_id(source) { :first } else if id == second_id(source) { :second } else { none }
}

// Lists the passages that have no translation. One that's on several pages is listed once.
pub fn outgoing(leaflets: [Leaflet], memory: Memory, language: Language) -> List<Section> {
  claim every section in result {
    every unit in section.units { is_blank_or_draft(unit) }
  }

  candidates = Candidates.of(memory)
  past = memory.past_translations().group_by(pair => pair.source)
  var sections = List<Section>(), listed = Set<Passage>()
  for leaflet in leaflets {
    passages = leaflet.page.passages()
    var is_sent = List<Bool>()
    for passage in passages {
      is_sent.push(memory.translation_of(passage) is none and not listed.has(passage))
      listed.add(passage)
    }

    var units = List<Unit>()
    for at, passage in passages {
      if not is_sent[at] { continue }
      notes = context_notes(passages, is_sent, at) + refusal_notes(memory, passage)
      units.push(outgoing_unit(passage, notes, candidates, past.get(passage) else []))
    }

    if units.is_empty() { continue }
    sections.push(Section {
      page: single_line(leaflet.name),
      source_language: leaflet.page.language,
      target_language: language,
      units,
    })
  }

  sections
}

// `past` has the passage's own translations that are no longer in use.
fn outgoing_unit(
  passage: Passage,
  take notes: List<Text>,
  candidates: Candidates,
  past: [Pair],
) -> Unit {
  claim is_blank_or_draft(result)

  var unit = Unit { id: unit_id(passage), source: passage.pieces, notes }
  suggestion = candidates.suggestion_for(passage) else return unit
  if suggestion.draft is some(draft) {
    unit.target = draft.pieces
    unit.state = "needs-review-translation"
  }

  if past.any(pair => history.are_alike(pair.target, suggestion.target)) {
    unit.id = second_id(passage)
  }

  unit.notes.push(change_note(suggestion.source, passage))
  unit.suggestion = suggestion
  unit
}

fn change_note(earlier: Passage, today: Passage) -> Text {
  "Changed since the earlier translation: {changes.described(earlier, today)}. "
    + `To confirm, put the checked translation in this unit's first target, and give that state="translated".`
}

// A target that's filled in asks for review, and has its own source's numbers and links.
spec fn is_blank_or_draft(unit: Unit) -> Bool {
  unit.target.is_empty()
    or (unit.state == "needs-review-translation"
      and has_numbers_and_links_of(
        Passage { pieces: unit.target },
        Passage { pieces: unit.source },
      ))
}

// A sentence may make no sense alone, so its notes quote the neighbors that aren't sent with it.
fn context_notes(page: [Passage], is_sent: [Bool], at: Int) -> List<Text> {
  var notes = List<Text>()
  for (neighbor, relation) in [(at - 1, "after"), (at + 1, "before")] {
    // A heading often repeats the title, and that's no help.
    if is_sent.get(neighbor) == false and page[neighbor] != page[at] {
      notes.push("Comes {relation}: {page[neighbor].quoted()}")
    }
  }

  notes
}

fn refusal_notes(memory: Memory, passage: Passage) -> List<Text> {
  attempt = memory.refused.get(passage) else return []
  ["Refused last time, because {attempt.refusal.reason()}: {attempt.target.quoted()}"]
}

pub type Outcome =
  | accepted
  | unfinished  // It's empty, a draft, or a copy of the source that nobody confirmed.
  | outdated    // No leaflet has this wording any more.
  | source_edited
  | refused(Refusal)
  | superseded   // A different translation has taken this one's place.
  | unconfirmed  // It's the translation of similar wording, and nobody has said that it still fits.

// `current` has every passage that's in the leaflets today. With `restore`, a superseded
// translation is accepted too.
pub fn receive(
  edit memory: Memory,
  history: History,
  current: Set<Passage>,
  unit: Unit,
  restore: Bool = false,
) -> Outcome {
  // What's accepted is filed under the source that the translator saw, which is still in a leaflet.
  claim if result is :accepted {
    source = Passage.of(unit.source)
    current.has(source)
      and memory.accepted.get(source) is some(kept)
      and kept.target == Passage.of(unit.target)
  }

  // A current passage that comes back as it went out, and is marked as translated, is accepted,
  // unless that copy has been superseded.
  claim every sent in current {
    if sent.is_well_formed() and unit.id == unit_id(sent) and is_confirmed_copy(unit, sent) {
      result is :accepted | :superseded
    }
  }

  // Only a superseded translation is turned away as one, and it changes nothing.
  claim if result is :superseded {
    pair = Pair { source: Passage.of(unit.source), target: Passage.of(unit.target) }
    has_another = memory.accepted.get(pair.source) is some(kept) and kept.target != pair.target
    not restore
      and identical(memory, old memory)
      and (memory.superseded.has(pair) or (memory.cleared.has(pair) and has_another))
  }

  // Unless it's marked as translated, a target is accepted only if it has no state at all, and is
  // either new or the passage's own.
  claim if result is :accepted and not is_marked_translated(unit) {
    source = Passage.of(unit.source)
    target = Passage.of(unit.target)
    unit.state == ""
      and ((old memory).has_had(source, target) or not history.is_repeated_by(source, target))
  }

  // Under a second id, the only repeat that needs no confirming is the translation in use.
  claim if result is :accepted
      and unit.state == ""
      and unit.id != unit_id(Passage.of(unit.source)) {
    source = Passage.of(unit.source)
    target = Passage.of(unit.target)
    (old memory).translation_of(source) == target or not history.is_repeated_by(source, target)
  }

  // Only a target with no state is unconfirmed. That hides no refusal, and changes nothing.
  claim if result is :unconfirmed {
    unit.state == ""
      and passes(Passage.of(unit.source), Passage.of(unit.target))
      and identical(memory, old memory)
  }

  // No correction is undone unless the user asks for that.
  claim restore or memory.restores_nothing(old memory)
  claim restore or memory.lets_nothing_cleared_replace(old memory)
  claim identical(memory.cleared, (old memory).cleared)

  // No other translation changes, and none does if the unit isn't accepted.
  claim every other: Passage {
    if result is not :accepted or other != Passage.of(unit.source) {
      memory.accepted.get(other) == (old memory).accepted.get(other)
    }
  }

  source = Passage.of(unit.source)
  target = Passage.of(unit.target)
  if not is_finished(unit.state, source, target) { return :unfinished }
  id = which_id(unit.id, source) else return :source_edited
  if not current.has(source) { return :outdated }

  standing = memory.standing(Pair { source, target })
  if not restore and standing is :superseded | :cleared_and_replaced { return :superseded }

  // Any state that a finished unit has is a confirmation.
  needs_confirming =
    unit.state == "" and may_be_pasted(standing, id) and history.is_repeated_by(source, target)

  // One that doesn't pass goes on to be refused, so that its translator is told what's wrong.
  if needs_confirming and passes(source, target) { return :unconfirmed }
  if memory.offer(source, target) is some(refusal) { :refused(refusal) } else { :accepted }
}

// Similar wordings may rightly have the same translation. This says whether a target that repeats
// one could be a pasted suggestion, and not the passage's own work coming back.
fn may_be_pasted(standing: Standing, id: WhichId) -> Bool {
  match standing {
    :never_accepted => true
    // Accepting it again changes nothing.
    :in_use => false
    // A unit that offered it would have gone out under the second id. With the first, it's from
    // the file that brought it before.
    :superseded | :cleared_and_replaced | :cleared => id is :second
  }
}

spec fn is_confirmed_copy(unit: Unit, sent: Passage) -> Bool {
  unit.source == sent.pieces and unit.target == sent.pieces and is_marked_translated(unit)
}

spec fn is_marked_translated(unit: Unit) -> Bool {
  unit.state[..] is "translated" | "final" | "signed-off"
}

// Editors fill targets with copies of the source, and with old translations of similar wording,
// which they mark as new or as needing something.
fn is_finished(state: Str, source: Passage, target: Passage) -> Bool {
  if target.pieces.is_empty() { return false }
  match state {
    "translated" | "final" | "signed-off" => true
    "" => target != source
    else => false
  }
}
