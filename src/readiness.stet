// The report that says which of a language's pages may be handed out.
import ./languages { Language }
import ./memory { Memory }
import ./pages { Leaflet, Page }
import ./passages { Passage, single_line }

// A page that couldn't be read, and so wasn't built.
pub data Unreadable { name: Text, reason: Text }

pub data Report { summary: Text, details: Text }

pub fn is_ready(page: Page, memory: Memory) -> Bool {
  // A page is ready just when all that it says has a translation of exactly that wording.
  claim result == every slot in page.sentences + page.attributes {
    memory.accepted.get(slot.passage) is some(kept) and kept.source == slot.passage
  }

  (page.sentences + page.attributes).all(slot => memory.translation_of(slot.passage) is not none)
}

pub fn report(
  leaflets: [Leaflet],
  unreadable: [Unreadable],
  memory: Memory,
  language: Language,
) -> Report {
  var details = "", in_use = Set<Passage>()
  for page in unreadable {
    details.add("NOT BUILT  {single_line(page.name)}: {single_line(page.reason)}\n")
  }

  for leaflet in leaflets {
    details.add(page_lines(leaflet, memory))
    in_use.extend(leaflet.page.passages())
  }

  unused = memory.accepted.count((source, _) => not in_use.has(source))
  if unused > 0 {
    details.add("\nOutdated, and not used: {unused.with_noun("translation", "translations")}\n")
  }

  ready = leaflets.count(leaflet => is_ready(leaflet.page, memory))
  total = leaflets.size + unreadable.size
  Report { summary: "{language}: {ready} of {total.with_noun("page", "pages")} ready", details }
}

fn page_lines(leaflet: Leaflet, memory: Memory) -> Text {
  passages = leaflet.page.passages()
  lacking = passages.filter(passage => memory.translation_of(passage) is none)
  unchanged = passages.count(passage => memory.translation_of(passage) == passage)

  var lines = if is_ready(leaflet.page, memory) { "READY      " } else { "NOT READY  " }
  lines.add("{single_line(leaflet.name)}: {passages.size - lacking.size} of ")
  lines.add("{passages.size.with_noun("passage", "passages")} translated")
  if unchanged > 0 {
    lines.add(", {unchanged} of them confirmed as the same as the source")
  }

  lines.add("\n")

  for passage in lacking {
    if memory.refused.get(passage) is some(attempt) {
      lines.add("  refused: {passage.quoted()}, because {single_line(attempt.refusal.reason())}\n")
    } else {
      lines.add("  waiting: {passage.quoted()}\n")
    }
  }

  lines
}
