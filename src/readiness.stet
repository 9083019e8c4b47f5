// The report that says which of a language's pages may be handed out.
import ./languages { Language }
import ./memory { Memory }
import ./pages { Leaflet, Page }
import ./passages { Passage, single_line }

// A page or a folder that couldn't be read, and so wasn't built.
pub data Unreadable { name: Text, reason: Text }

pub data Report { summary: Text, lines: List<Text> }

pub fn Report.text(self) -> Text { "{@summary}\n\n" + @lines.map(line => "{line}\n").join("") }

// All that the page says has a translation of exactly that wording, and no forgotten end tag may
// have hidden any of it.
spec fn is_translated(page: Page, memory: Memory) -> Bool {
  page.unclosed.is_empty() and every slot in page.sentences + page.attributes {
    memory.accepted.get(slot.passage) is some(kept) and kept.source == slot.passage
  }
}

pub fn is_ready(page: Page, memory: Memory) -> Bool {
  claim result == is_translated(page, memory)

  page.unclosed.is_empty()
    and (page.sentences + page.attributes).all(
      slot => memory.translation_of(slot.passage) is not none
    )
}

pub fn report(
  leaflets: [Leaflet],
  unreadable: [Unreadable],
  memory: Memory,
  language: Language,
) -> Report {
  spec ready_count = leaflets.count(leaflet => is_translated(leaflet.page, memory))
  spec page_count = leaflets.size + unreadable.size
  claim result.summary
    == "{language}: {ready_count} of {page_count.with_noun("page", "pages")} ready"

  // Each leaflet has a line with its true verdict, and no other line can pass for a READY one.
  claim every leaflet in leaflets {
    any line in result.lines { is_verdict(line, leaflet, memory) }
  }

  claim every line in result.lines { is_honest(line, leaflets, memory) }

  var lines = List<Text>(), in_use = Set<Passage>()
  for page in unreadable {
    invariant every line in lines { is_honest(line, leaflets, memory) }

    lines.push("NOT BUILT  {single_line(page.name)}: {single_line(page.reason)}")
  }

  for at, leaflet in leaflets {
    invariant every line in lines { is_honest(line, leaflets, memory) }
    invariant every earlier in leaflets[..at] {
      any line in lines { is_verdict(line, earlier, memory) }
    }

    passages = leaflet.page.passages()
    lines.push(verdict_line(leaflet, passages, memory))
    lines.append(unclosed_lines(leaflet.page))
    lines.append(lacking_lines(passages, memory))
    in_use.extend(passages)
  }

  unused = memory.accepted.count((source, _) => not in_use.has(source))
  if unused > 0 {
    lines.push("")
    lines.push("Outdated, and not used: {unused.with_noun("translation", "translations")}")
  }

  ready = leaflets.count(leaflet => is_ready(leaflet.page, memory))
  total = leaflets.size + unreadable.size
  Report { summary: "{language}: {ready} of {total.with_noun("page", "pages")} ready", lines }
}

spec fn is_verdict(line: Str, leaflet: Leaflet, memory: Memory) -> Bool {
  verdict = if is_translated(leaflet.page, memory) { "READY      " } else { "NOT READY  " }
  if single_line(leaflet.name) returns name { line.starts_with("{verdict}{name}: ") }
}

spec fn is_honest(line: Str, leaflets: [Leaflet], memory: Memory) -> Bool {
  not line.has('\n')
    and if line.starts_with("READY") {
      any leaflet in leaflets {
        is_translated(leaflet.page, memory) and is_verdict(line, leaflet, memory)
      }
    }
}

fn verdict_line(leaflet: Leaflet, passages: [Passage], memory: Memory) -> Text {
  claim is_verdict(result, leaflet, memory) and not result.has('\n')
  claim result.starts_with("READY") == is_translated(leaflet.page, memory)

  translated = passages.count(passage => memory.translation_of(passage) is not none)
  unchanged = passages.count(passage => memory.translation_of(passage) == passage)

  var line = if is_ready(leaflet.page, memory) { "READY      " } else { "NOT READY  " }
  line.add("{single_line(leaflet.name)}: {translated} of ")
  line.add("{passages.size.with_noun("passage", "passages")} translated")
  if unchanged > 0 {
    line.add(", {unchanged} of them confirmed as the same as the source")
  }

  line
}

fn unclosed_lines(page: Page) -> List<Text> {
  claim every line in result { line.starts_with(" ") and not line.has('\n') }

  page.unclosed.map(element => "  unclosed: {single_line(element.reason())}")
}

fn lacking_lines(passages: [Passage], memory: Memory) -> List<Text> {
  claim every line in result { line.starts_with(" ") and not line.has('\n') }

  passages.filter(passage => memory.translation_of(passage) is none).map(passage => {
    attempt = memory.refused.get(passage) else return "  waiting: {passage.quoted()}"
    "  refused: {passage.quoted()}, because {single_line(attempt.refusal.reason())}"
  })
}
