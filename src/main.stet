// leaflets extract [LANGUAGE...]
// leaflets build [--restore] [RETURNED...]
// leaflets prune [LANGUAGE...]
//
// Exits with 1 if it finished but had to leave something out, and with 2 if it couldn't finish.
import cli
import io
import printf
import ./exchange
import ./history { History }
import ./intake
import ./languages { Language }
import ./memory { Memory }
import ./outbox
import ./passages { Passage }
import ./problems { Problems, Stop, complain }
import ./project
import ./readiness
import ./reports
import ./site
import ./sources { Sources }
import ./withdrawal
import ./xliff { Section }

// Sends the HTML leaflets in pages/ to translators, and builds the translated pages.
data Options { command: Command }

type Command =
  | extract(languages: List<Text>)  // write what's left to translate to outgoing/
  // take in returned files, and write site/ and reports/
  | build(returned: List<cli.File>, BuildOptions)
  | prune(languages: List<Text>)  // clear the translations that no leaflet uses

data BuildOptions {
  restore: Bool,  // accept translations that others have replaced
}

Options is cli.Cli { command as "COMMAND" }
BuildOptions is cli.Cli

// A memory that's saved has a translation of each passage that had one when it was loaded, unless
// it has been pruned.
claim before project.save_memory(language, now) {
  last project.load_memory(language) returned was
    and (now.covers(was)
      or (last Sources.read returned sources and is_safely_pruned(now, was, sources)))
}

// Just what no leaflet says is cleared, and only when all that they say is known.
spec fn is_safely_pruned(now: Memory, was: Memory, sources: Sources) -> Bool {
  not sources.leaflets.is_empty()
    and sources.unreadable.is_empty()
    and (every leaflet in sources.leaflets { leaflet.page.unclosed.is_empty() })
    and any current: Set<Passage> {
      sources.say_just(current) and now.is_pruned_from(was, current)
    }
}

// An outgoing file is replaced only once it's been checked for someone's work.
claim before outbox.save_outgoing(language, _) {
  outbox.set_aside_edited_outgoing(language) returned _
}

// No page changes while an earlier report vouches for it.
claim before site.save_pages(language, _, _) { reports.remove_report(language) returned _ }
claim before withdrawal.withdraw(language, _) { reports.remove_report(language) returned _ }

// A language's pages are built from its own memory.
claim before site.save_pages(language, _, used) {
  last project.load_memory(language) returned loaded and identical(used, loaded)
}

// A report is made from the very leaflets and memory that its language's pages were built from.
claim before reports.save_report(language, report) {
  last site.save_pages(language, leaflets, used) returned _
    and last Sources.read returned sources
    and identical(leaflets, sources.leaflets)
    and report == readiness.report(leaflets, sources.unreadable, used, language)
}

fn known_languages() -> List<Language> {
  known = project.known_languages()
  if known.is_empty() {
    fail Stop { message: "there are no languages yet, so name one, as in: leaflets extract ar" }
  }

  known
}

fn named_languages(tags: [Text]) -> List<Language> {
  var named = List<Language>()
  for tag in tags {
    named.push_unique(languages.parse(tag)
      else fail Stop { message: "{tag} isn't a language tag, such as ar or pt-br" })
  }

  named
}

fn extract(tags: [Text], edit problems: Problems) {
  claim project.save_memory never called

  named = named_languages(tags)
  _lock = project.lock()
  sources = Sources.read()
  problems.report_unread(sources)
  for language in named {
    if not project.known_languages().has(language) { project.add_language(language) }
  }

  for language in if named.is_empty() { known_languages() } else { named } {
    sections = exchange.outgoing(sources.leaflets, project.load_memory(language), language)
    if outbox.set_aside_edited_outgoing(language) is some(name) {
      Console.print("{language}: the outgoing file had been edited, and is now {name}")
    }

    outbox.save_outgoing(language, sections)
    Console.print(outgoing_summary(language, sections))
  }
}

fn outgoing_summary(language: Language, sections: [Section]) -> Text {
  count = sections.sum(section => section.units.size)
  if count == 0 { return "{language}: nothing to translate" }

  var summary =
    "{language}: {count.with_noun("passage", "passages")} to translate in outgoing/{language}.xlf"
  offered = sections.sum(section => section.units.count(unit => unit.suggestion is not none))
  drafted = sections.sum(section => section.units.count(unit => not unit.target.is_empty()))
  if offered > 0 {
    summary.add(" ({offered - drafted} suggested, {drafted} drafted)")
  }

  summary
}

fn remove_orphaned_reports(edit problems: Problems) {
  known = project.known_languages()
  for language in reports.reported_languages() {
    if known.has(language) { continue }
    reports.remove_report(language)
    problems.report(
      "translations/{language}.json is missing, so site/{language} is no longer kept current"
    )
  }
}

fn build(returned: [cli.File], restore: Bool, edit problems: Problems) {
  // A build never prunes.
  claim before project.save_memory(language, now) {
    last project.load_memory(language) returned was and now.covers(was)
  }

  // Without --restore, what was superseded still is, whichever files are taken in.
  claim before project.save_memory(language, now) {
    last project.load_memory(language) returned was and (restore or now.restores_nothing(was))
  }

  // Nor does a cleared translation take the place of one that's in use.
  claim before project.save_memory(language, now) {
    last project.load_memory(language) returned was
      and (restore or now.lets_nothing_cleared_replace(was))
  }

  _lock = project.lock()
  remove_orphaned_reports(edit problems)
  known = known_languages()
  for at, language in known {
    invariant every earlier in known[..at] { reports.remove_report(earlier) returned _ }

    reports.remove_report(language)
  }

  sources = Sources.read()
  problems.report_unread(sources)
  current = sources.passages()
  var histories = Map<Language, History>()
  for file in returned {
    intake.take_in(file, current, restore, edit histories, edit problems)
  }

  for language in known { publish(language, sources, edit problems) }
}

// Brings the language's site up to date, and then writes the report that vouches for it.
fn publish(language: Language, sources: Sources, edit problems: Problems) {
  memory = project.load_memory(language)
  withdraw_outdated(language, sources)
  site.save_pages(language, sources.leaflets, memory)
  copy_other_files(language, sources, edit problems)

  report = readiness.report(sources.leaflets, sources.unreadable, memory, language)
  reports.save_report(language, report)
  Console.print(report.summary)
}

fn withdraw_outdated(language: Language, sources: Sources) {
  withdrawal.sync_withdrawals(language)
  for name in withdrawal.files_to_withdraw(language, sources) {
    withdrawal.withdraw(language, name)
    Console.print("{language}: moved {printf.replace_control_chars(name)} to withdrawn/{language}")
  }
}

fn copy_other_files(language: Language, sources: Sources, edit problems: Problems) {
  for name in sources.other_files {
    site.copy_original(language, name) catch e {
      problems.report("{name} wasn't copied to site/{language}: {e.unquoted()}")
    }
  }
}

fn prune(tags: [Text], edit problems: Problems) {
  claim before project.save_memory(language, now) {
    last project.load_memory(language) returned was
      and last Sources.read returned sources
      and is_safely_pruned(now, was, sources)
  }

  // It writes nowhere but in translations/.
  claim never uses files except [files.read, project.lock, project.save_memory]

  named = named_languages(tags)
  _lock = project.lock()
  for language in named {
    if not project.known_languages().has(language) {
      fail Stop { message: "{language} isn't one of this project's languages" }
    }
  }

  chosen = if named.is_empty() { known_languages() } else { named }
  sources = Sources.read()
  problems.report_unread(sources)
  if not sources.are_fully_read() {
    fail Stop { message: "nothing was cleared, since not all that the leaflets say could be read" }
  }

  if sources.leaflets.is_empty() { fail Stop { message: "there are no leaflets in pages" } }

  // A damaged file stops the command before any language is changed.
  for language in chosen { _ = project.load_memory(language) }

  current = sources.passages()
  for language in chosen {
    var memory = project.load_memory(language)
    count = memory.prune(current)

    // Saving even when there's nothing to clear makes the work of an interrupted run durable.
    project.save_memory(language, memory)
    Console.print(cleared_summary(language, count))
  }
}

fn cleared_summary(language: Language, count: Size) -> Text {
  if count == 0 { return "{language}: nothing to clear" }
  "{language}: {count.with_noun("outdated translation", "outdated translations")} cleared"
}

fn main() -> u8 {
  options = cli.read<Options>("leaflets") catch e { return cli.report(e) }
  var problems = Problems {}
  match options.command {
    :extract(tags) => extract(tags, edit problems)
    :build(returned, flags) => build(returned, flags.restore, edit problems)
    :prune(tags) => prune(tags, edit problems)
  } catch e {
    return match e {
      Stop(stop) => complain(2, stop.message)
      io.Error(error) => complain(2, error.unquoted())
    }
  }

  if problems.were_found { 1 } else { 0 }
}
