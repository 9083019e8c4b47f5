import unicode
import ./helpers { damaged_html, passage, picked, remembering, translate_all, written }
import ./pages { Page }
import ./passages { Piece }
import ./xliff { Xliff }

fn leaflet(name: Str, html: Str) -> Leaflet { Leaflet { name, page: Page.parse(html) } }

fn returned(source: Str, target: Str, state: Str = "") -> Unit {
  sent = passage(source)
  Unit { id: unit_id(sent), source: sent.pieces, target: passage(target).pieces, state }
}

fn outcome(unit: Unit) -> Outcome {
  var memory = Memory.new()
  receive(edit memory, History.of(memory), Set.of([passage("Wait here.")]), unit)
}

test "only what has no translation goes out, and only once" {
  memory = remembering([("Wait.", "Warte."), ("Call [c1:999].", "Ruf an.")])
  sections = outgoing(
    [leaflet("a", "Wait. Call 999. Go. Go."), leaflet("b", "Go."), leaflet("c", "Run.")],
    memory,
    "de",
  )

  expect sections.map(section => section.page) == ["a", "c"]
  expect sections[0].units.map(unit => written(Passage.of(unit.source)))
    == ["Call [c1:999].", "Go."]
  expect sections[0].units[0].notes == [
    "Comes after: “Wait.”",
    "Refused last time, because 999 is missing or was changed: “Ruf an.”",
  ]

  expect sections[0].units[1].notes.is_empty()
}

test "a suggestion adds a note on what changed, after the other notes" {
  memory = remembering([("Wait.", "Warte."), ("You may work.", "Ja."), ("You may not work.", "…")])
  notes = outgoing([leaflet("a", "Wait. You may not work.")], memory, "de")[0].units[0].notes
  expect notes == [
    "Comes after: “Wait.”",
    "Refused last time, because it has no words: “…”",
    "Changed since the earlier translation: added “not”. To confirm, put the checked translation"
      + ` in this unit's first target, and give that state="translated".`,
  ]
}

test "cleared wording goes out as if it had never been translated, and gives no suggestion" {
  var memory = remembering([
    ("You may work.", "Nein."),
    ("You may work.", "Ja."),
    ("Call [c1:999].", "Ruf [c1:999] an."),
    ("Wait.", "…"),
  ])

  _ = memory.prune(Set())
  leaflets = [leaflet("a", "You may work. You may not work. Call 112. Wait.")]
  expect outgoing(leaflets, memory, "de") == outgoing(leaflets, Memory.new(), "de")
}

test "a finished translation is accepted" {
  expect outcome(returned("Wait here.", "Warte.", each("", "translated", "final"))) == :accepted
}

test "a translation of wording that has changed since is refused" {
  expect outcome(returned("Wait there.", "Warte dort.")) == :outdated
}

test "an old unit can't be made current by editing its source or its id" {
  old_unit = returned("Wait there.", "Warte dort.")
  new_unit = returned("Wait here.", "")
  expect outcome(Unit { ..old_unit, source: new_unit.source }) == :source_edited
  expect outcome(Unit { ..old_unit, id: new_unit.id }) == :source_edited
}

test "drafts and blanks aren't translations" {
  draft = each("new", "needs-translation", "needs-review-translation", "x-fuzzy")
  expect outcome(returned("Wait here.", "Warte.", draft)) == :unfinished
  expect outcome(returned("Wait here.", " \n", "final")) == :unfinished
}

test "whatever an editor filled in counts only once it's confirmed" {
  qualifier =
    each("fuzzy-match", "id-match", "leveraged-tm", "tm-suggestion", "mt-suggestion", "x-a")
  (state, expected) = each(("", Outcome.unfinished), ("state='translated'", Outcome.accepted))
  document = Xliff.write(outgoing([leaflet("a", "Wait here.")], Memory.new(), "de"))
    .replace("<target>", "<target {state} state-qualifier='{qualifier}'>Warte dort.")

  expect outcome(Xliff.parse(document)[0].units[0]) == expected
}

test "a copy of the source counts only if it's confirmed" {
  expect outcome(returned("Wait here.", "Wait  here.")) == :unfinished
  expect outcome(returned("Wait here.", "Wait here.", "translated")) == :accepted
}

test "a superseded translation is still unfinished as a draft, and refused once it's outdated" {
  var memory = remembering([("Wait here.", "Warte."), ("Wait here.", "Warte hier.")])
  current = Set.of([passage("Wait here.")])
  unit = returned("Wait here.", "Warte.")
  restore = each(false, true)
  expect receive(edit memory, History.of(memory), current, Unit { ..unit, state: "new" }, restore)
    == :unfinished
  expect receive(edit memory, History.of(memory), current, Unit { ..unit, id: "1" }, restore)
    == :source_edited
  expect receive(edit memory, History.of(memory), Set(), unit, restore) == :outdated
  expect receive(edit memory, History.of(memory), current, unit) == :superseded
}

fn outcome_with(take memory: Memory, unit: Unit, restore: Bool = false) -> Outcome {
  receive(edit memory, History.of(memory), Set.of([Passage.of(unit.source)]), unit, restore)
}

test "a translation that similar wording has ever had counts only once it's confirmed" {
  earlier: List<Text> = ["You may work.", "Du darfst arbeiten.", "Sie dürfen arbeiten."]
  memory = remembering(earlier.map(target => (copy "You may work.", copy target)))
  (state, expected) = each(
    ("", Outcome.unconfirmed),
    ("needs-review-translation", Outcome.unfinished),
    ("translated", Outcome.accepted),
    ("final", Outcome.accepted),
    ("signed-off", Outcome.accepted),
  )

  unit = returned("You may not work.", earlier[each(0..3)], state)
  expect outcome_with(memory, unit, restore: each(false, true)) == expected
}

test "wording that matches less than 60 can have the same translation" {
  memory = remembering([("Keep all your old letters.", "Behalte alles.")])
  expect outcome_with(memory, returned("Keep all your new forms.", "Behalte alles."))
    == :unconfirmed
  expect outcome_with(memory, returned("Keep all the new forms.", "Behalte alles.")) == :accepted
}

test "changing a pasted translation's codes doesn't confirm it, and leaving them is refused" {
  memory = remembering([("Call [c1:999].", "Ruf [c1:999] an.")])
  code = each("[c1:112]", "[1/:<i translate=no>15</i>]")
  expect outcome_with(memory, returned("Call {code}.", "Ruf  {code} an. ")) == :unconfirmed
  expect outcome_with(memory, returned("Call {code}.", "Ruf [c1:999] an.")) is :refused(_)
}

test "a passage's own translations aren't unconfirmed" {
  memory =
    remembering([("Wait!", "Warte."), ("Wait!", "Halt."), ("Wait.", "Warte."), ("Wait.", "Halt.")])
  expect outcome_with(memory, returned("Wait.", "Halt.")) == :accepted
  expect outcome_with(memory, returned("Wait.", "Warte.")) == :superseded
  expect outcome_with(memory, returned("Wait.", "Warte."), restore: true) == :accepted
}

test "a cleared translation comes back from its file, but not as similar wording's offer" {
  (source, target, twin, twin_target) = each(
    ("Call [c1:999].", "Ruf [c1:999] an.", "Call [c1:112].", "Ruf [c1:112] an."),
    ("Wait.", "Warte.", "Wait!", "Warte."),
  )

  var memory = remembering([(source, target), (twin, twin_target)])
  restore = each(false, true)
  if restore {
    expect memory.offer(passage(source), passage("Bitte {target}")) is none
  }

  expect memory.prune(Set.of([passage(twin)])) == 1
  sent = outgoing([leaflet("a", passage(source).shown())], memory, "de")[0].units[0]
  if each(false, true) { expect memory.prune(Set()) == 1 }

  pasted = Unit { ..sent, target: passage(target).pieces, state: "" }
  expect outcome_with(memory, returned(source, target), restore) == :accepted
  expect outcome_with(memory, pasted, restore) == :unconfirmed
  expect outcome_with(memory, Unit { ..pasted, state: "translated" }, restore) == :accepted
  expect outcome_with(memory, Unit { ..pasted, target: passage("Nun {target}").pieces })
    == :accepted
}

test "a correction that only swaps two codes needs no confirming" {
  source = "Call [c1:999], not [c2:111]."
  memory = remembering([(source, "Ruf [c2:111], nicht [c1:999].")])
  expect outcome_with(memory, returned(source, "Ruf [c1:999], nicht [c2:111].")) == :accepted
}

test "a pasted translation is noticed though its spacing was edited in the saved file" {
  saved = remembering([("Wait!", "Warte hier.")]).encode().replace("Warte", " Warte ")
  expect outcome_with(Memory.decode(saved), returned("Wait.", "Warte hier.")) == :unconfirmed
}

test "wording that's too long to compare is taken to match, if its length allows" {
  (earlier, today) = each((1001, 1000), (1000, 1001), (2000, 1200), (2000, 1199), (1199, 2000))
  memory = remembering([("Go ".repeat(earlier), "Geh.")])
  expected: Outcome = if min(earlier, today) == 1199 { :accepted } else { :unconfirmed }
  expect outcome_with(memory, returned("Run ".repeat(today), "Geh.")) == expected
}

test "every passage of any page is accepted after a trip through XLIFF" (parts: List<u8>) {
  leaflets = [leaflet("a", "<p>Help<p>" + damaged_html(parts))]
  var memory = Memory.new()
  current = Set.of(leaflets[0].page.passages())
  for unit in Xliff.parse(Xliff.write(outgoing(leaflets, memory, "de")))[0].units {
    copied = Unit { ..unit, target: unit.source, state: "translated" }
    expect receive(edit memory, History.of(memory), current, copied) == :accepted
  }

  expect current.all(source => memory.translation_of(source) == source)
}

const endings: List<Text> = [
  " now",
  " NOW",
  ",",
  " 999,",
  " 112,",
  " a@b.org,",
  "<br>",
  " <i translate=no>Aid</i>",
  " <a href=a>here</a>",
  " <b>here</b>",
  " <a href=tel:15>15</a>,",
  " <a href=tel:17>17</a>,",
]

fn similar_sentences(choices: [(u8, u8)]) -> Leaflet {
  leaflet("a", choices.map(((a, b)) => "<p>Go and ask{picked(endings, [a, b])} today").join(""))
}

fn prefixed(word: Str, source: Passage) -> Passage {
  Passage.of([Piece.words("{word} ")] + source.pieces)
}

test "nothing that's offered is accepted back until it's marked, even once corrected or cleared" (
  earlier: List<(u8, u8)>,
  today: List<(u8, u8)>,
) {
  var memory = Memory.new()
  original = similar_sentences(earlier).page
  translate_all(edit memory, original, source => prefixed("Erst", source))
  revised = similar_sentences(today)
  current = Set.of(revised.page.passages())
  units = outgoing([revised], memory, "de").flat_map(section => section.units)
  if each(false, true) {
    translate_all(edit memory, original, source => prefixed("Besser", source))
  }

  if each(false, true) { _ = memory.prune(current) }

  before = History.of(memory)
  for unit in units {
    suggestion = unit.suggestion else continue
    for target in [unit.target, suggestion.target.pieces] {
      for state in [unit.state, ""] {
        expect receive(edit memory, before, current, Unit { ..unit, target, state }, true)
          != :accepted
      }
    }

    confirmed = receive(edit memory, before, current, Unit { ..unit, state: "translated" })
    expect (confirmed is :accepted) == (suggestion.draft is not none)
  }
}

const unseen: List<Text> = [
  "",
  " ",
  "\u{a0}",
  "\u{202f}",
  "\u{3000}",
  "\u{ad}",
  "\u{200b}",
  "\u{200d}",
  "\u{200e}",
  "\u{200f}",
  "\u{2066}",
  "\u{34f}",
  "\u{fe0f}",
  "\u{feff}",
  "\u{7f}",
]

// Changes a text's spacing, its invisible characters and how its accents are encoded.
fn disguised(text: Str, choices: [u8]) -> Text {
  var disguise = ""
  for at, c in text.char_list() {
    choice = choices.get(at) else 0
    if c != ' ' or choice == 0 {
      disguise.add(if choice > 127 { unicode.nfd("{c}") } else { "{c}" })
    }

    disguise.add(picked(unseen, [choice]))
  }

  disguise
}

fn html_of(source: Passage) -> Text {
  source.pieces
    .map(piece => if piece is :code(code) { copy code.text } else { piece.shown() })
    .join("")
}

const some_codes: List<Text> = [
  "@",
  "[1:<b>]@[1:</b>]",
  "[1:<a href=x>][2:<i>]@[2:</i>][1:</a>]",
  "@[1/:<br>]",
  "@[c1:999]",
  "[1/:<i translate=no>Aid</i>]@",
]

test "a suggestion needs confirming whatever changes in it without showing" (
  earlier_codes: u8,
  codes: u8,
  earlier_disguise: List<u8>,
  disguise: List<u8>,
) {
  translation = "Bạn được làm việc"
  (was, now) = (picked(some_codes, [earlier_codes]) + ".", picked(some_codes, [codes]) + ".")
  earlier = was.replace("@", "You may work in this town today")
  today = now.replace("@", "You may not work in this town today")
  pasted = now.replace("@", disguised(translation, disguise))
  var memory = remembering([(earlier, was.replace("@", disguised(translation, earlier_disguise)))])

  // It's no different if the passage once had this translation itself.
  if each(false, true) {
    expect memory.offer(passage(today), passage(pasted)) is none
    expect memory.prune(Set.of([passage(earlier)])) == 1
  }

  sent = outgoing([leaflet("a", html_of(passage(today)))], memory, "de")[0].units[0]
  expect sent.suggestion is not none
  unit = Unit { ..sent, target: passage(pasted).pieces, state: "" }
  expect outcome_with(memory, unit) == :unconfirmed

  changed = now.replace("@", disguised(translation.replace(each("ạ", "m", "B"), "a"), disguise))
  expect outcome_with(memory, Unit { ..unit, target: passage(changed).pieces }) == :accepted

  confirmed = Unit { ..unit, state: "translated" }
  expect receive(edit memory, History.of(memory), Set.of([passage(today)]), confirmed) == :accepted
  expect memory.translation_of(passage(today)) == passage(pasted)
}

test "a suggestion needs confirming if words and codes that look the same change places" {
  name = each("Safe Haven", "R&D")
  kept = "[1/:<i translate=no>{name.replace("&", "&amp;")}</i>]"
  (was, now) = each((kept, copy name), (copy name, kept))
  memory = remembering([("You may go to {was} for help today.", "Geh zu {was}.")])
  expect outcome_with(memory, returned("You may not go to {now} for help today.", "Geh zu {now}."))
    == :unconfirmed
}
