// leaflets extract: writes what's left to translate.
import ./exchange
import ./languages { Language }
import ./outbox
import ./problems { Problems }
import ./project
import ./sources { Sources }
import ./xliff { Section }

pub fn run(tags: [Text], edit problems: Problems) {
  claim project.save_memory never called

  named = project.named_languages(tags)
  _lock = project.lock()
  sources = Sources.read()
  problems.report_unread(sources)
  for language in named {
    if not project.known_languages().has(language) { project.add_language(language) }
  }

  for language in if named.is_empty() { project.required_languages() } else { named } {
    sections = exchange.outgoing(sources.leaflets, project.load_memory(language), language)
    if outbox.set_aside_edited_outgoing(language) is some(name) {
      Console.print("{language}: the outgoing file had been edited, and is now {name}")
    }

    outbox.save_outgoing(language, sections)
    Console.print(outgoing_summary(language, sections))
  }
}

fn outgoing_summary(language: Language, sections: [Section]) -> Text {
  count = sections.sum(section => section.units.size)
  if count == 0 { return "{language}: nothing to translate" }

  var summary =
    "{language}: {count.with_noun("passage", "passages")} to translate in outgoing/{language}.xlf"
  offered = sections.sum(section => section.units.count(unit => unit.suggestion is not none))
  drafted = sections.sum(section => section.units.count(unit => not unit.target.is_empty()))
  if offered > 0 {
    summary.add(" ({offered - drafted} suggested, {drafted} drafted)")
  }

  summary
}
