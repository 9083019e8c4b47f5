import ./helpers { damaged_html, passage, written }
import ./pages { Page }
import ./xliff { Xliff }

fn leaflet(name: Str, html: Str) -> Leaflet { Leaflet { name, page: Page.parse(html) } }

fn returned(source: Str, target: Str, state: Str = "") -> Unit {
  sent = passage(source)
  Unit { id: unit_id(sent), source: sent.pieces, target: passage(target).pieces, state }
}

fn outcome(unit: Unit) -> Outcome {
  var memory = Memory.new()
  receive(edit memory, Set.of([passage("Wait here.")]), unit)
}

test "only what has no translation goes out, and only once" {
  var memory = Memory.new()
  _ = memory.offer(passage("Wait."), passage("Warte."))
  _ = memory.offer(passage("Call [c1:999]."), passage("Ruf an."))
  sections = outgoing(
    [leaflet("a", "Wait. Call 999. Go. Go."), leaflet("b", "Go."), leaflet("c", "Run.")],
    memory,
    "de",
  )

  expect sections.map(section => section.page) == ["a", "c"]
  expect sections[0].units.map(unit => written(Passage.of(unit.source)))
    == ["Call [c1:999].", "Go."]
  expect sections[0].units[0].notes == [
    "Comes after: “Wait.”",
    "Refused last time, because 999 is missing or was changed: “Ruf an.”",
  ]

  expect sections[0].units[1].notes.is_empty()
}

test "a finished translation is accepted" {
  expect outcome(returned("Wait here.", "Warte.", each("", "translated", "final"))) == :accepted
}

test "a translation of wording that has changed since is refused" {
  expect outcome(returned("Wait there.", "Warte dort.")) == :outdated
}

test "an old unit can't be made current by editing its source or its id" {
  old_unit = returned("Wait there.", "Warte dort.")
  new_unit = returned("Wait here.", "")
  expect outcome(Unit { ..old_unit, source: new_unit.source }) == :source_edited
  expect outcome(Unit { ..old_unit, id: new_unit.id }) == :source_edited
}

test "drafts and blanks aren't translations" {
  draft = each("new", "needs-translation", "needs-review-translation", "x-fuzzy")
  expect outcome(returned("Wait here.", "Warte.", draft)) == :unfinished
  expect outcome(returned("Wait here.", " \n", "final")) == :unfinished
}

test "whatever an editor filled in counts only once it's confirmed" {
  qualifier =
    each("fuzzy-match", "id-match", "leveraged-tm", "tm-suggestion", "mt-suggestion", "x-a")
  (state, expected) = each(("", Outcome.unfinished), ("state='translated'", Outcome.accepted))
  document = Xliff.write(outgoing([leaflet("a", "Wait here.")], Memory.new(), "de"))
    .replace("<target>", "<target {state} state-qualifier='{qualifier}'>Warte dort.")

  expect outcome(Xliff.parse(document)[0].units[0]) == expected
}

test "a copy of the source counts only if it's confirmed" {
  expect outcome(returned("Wait here.", "Wait  here.")) == :unfinished
  expect outcome(returned("Wait here.", "Wait here.", "translated")) == :accepted
}

test "a superseded translation is still unfinished as a draft, and refused once it's outdated" {
  var memory = Memory.new()
  for target in ["Warte.", "Warte hier."] {
    _ = memory.offer(passage("Wait here."), passage(target))
  }

  current = Set.of([passage("Wait here.")])
  unit = returned("Wait here.", "Warte.")
  restore = each(false, true)
  expect receive(edit memory, current, Unit { ..unit, state: "new" }, restore) == :unfinished
  expect receive(edit memory, current, Unit { ..unit, id: "1" }, restore) == :source_edited
  expect receive(edit memory, Set(), unit, restore) == :outdated
  expect receive(edit memory, current, unit) == :superseded
}

test "every passage of any page is accepted after a trip through XLIFF" (parts: List<u8>) {
  leaflets = [leaflet("a", "<p>Help<p>" + damaged_html(parts))]
  var memory = Memory.new()
  current = Set.of(leaflets[0].page.passages())
  for unit in Xliff.parse(Xliff.write(outgoing(leaflets, memory, "de")))[0].units {
    copied = Unit { ..unit, target: unit.source, state: "translated" }
    expect receive(edit memory, current, copied) == :accepted
  }

  expect current.all(source => memory.translation_of(source) == source)
}
