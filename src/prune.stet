// leaflets prune: clears the translations that no leaflet uses.
import ./languages { Language }
import ./memory { Memory }
import ./passages { Passage }
import ./problems { Problems, Stop }
import ./project
import ./sources { Sources }

pub fn run(tags: [Text], edit problems: Problems) {
  claim before project.save_memory(language, now) {
    last project.load_memory(language) returned was
      and last Sources.read returned sources
      and is_safely_pruned(now, was, sources)
  }

  // It writes nowhere but in translations/.
  claim never uses files except [files.read, project.lock, project.save_memory]

  named = project.named_languages(tags)
  _lock = project.lock()
  for language in named {
    if not project.known_languages().has(language) {
      fail Stop { message: "{language} isn't one of this project's languages" }
    }
  }

  chosen = if named.is_empty() { project.required_languages() } else { named }
  sources = Sources.read()
  problems.report_unread(sources)
  if not sources.are_fully_read() {
    fail Stop { message: "nothing was cleared, since not all that the leaflets say could be read" }
  }

  if sources.leaflets.is_empty() { fail Stop { message: "there are no leaflets in pages" } }

  // A damaged file stops the command before any language is changed.
  for language in chosen { _ = project.load_memory(language) }

  current = sources.passages()
  for language in chosen {
    var memory = project.load_memory(language)
    count = memory.prune(current)

    // Saving even when there's nothing to clear makes the work of an interrupted run durable.
    project.save_memory(language, memory)
    Console.print(cleared_summary(language, count))
  }
}

// Just what no leaflet says is cleared, and only when all that they say is known.
pub spec fn is_safely_pruned(now: Memory, was: Memory, sources: Sources) -> Bool {
  not sources.leaflets.is_empty()
    and sources.unreadable.is_empty()
    and (every leaflet in sources.leaflets { leaflet.page.unclosed.is_empty() })
    and any current: Set<Passage> {
      sources.say_just(current) and now.is_pruned_from(was, current)
    }
}

fn cleared_summary(language: Language, count: Size) -> Text {
  if count == 0 { return "{language}: nothing to clear" }
  "{language}: {count.with_noun("outdated translation", "outdated translations")} cleared"
}
