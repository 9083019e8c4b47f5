// leaflets build: takes in returned files, and publishes each language's pages and report.
import cli
import printf
import ./history { History }
import ./intake
import ./languages { Language }
import ./problems { Problems }
import ./project
import ./readiness
import ./reports
import ./site
import ./sources { Sources }
import ./withdrawal

pub fn run(returned: [cli.File], restore: Bool, edit problems: Problems) {
  // A build never prunes.
  claim before project.save_memory(language, now) {
    last project.load_memory(language) returned was and now.covers(was)
  }

  // Without --restore, what was superseded still is, whichever files are taken in.
  claim before project.save_memory(language, now) {
    last project.load_memory(language) returned was and (restore or now.restores_nothing(was))
  }

  // Nor does a cleared translation take the place of one that's in use.
  claim before project.save_memory(language, now) {
    last project.load_memory(language) returned was
      and (restore or now.lets_nothing_cleared_replace(was))
  }

  _lock = project.lock()
  remove_orphaned_reports(edit problems)
  known = project.required_languages()
  for at, language in known {
    invariant every earlier in known[..at] { reports.remove_report(earlier) returned _ }

    reports.remove_report(language)
  }

  sources = Sources.read()
  problems.report_unread(sources)
  current = sources.passages()
  var histories = Map<Language, History>()
  for file in returned {
    intake.take_in(file, current, restore, edit histories, edit problems)
  }

  for language in known { publish(language, sources, edit problems) }
}

fn remove_orphaned_reports(edit problems: Problems) {
  known = project.known_languages()
  for language in reports.reported_languages() {
    if known.has(language) { continue }
    reports.remove_report(language)
    problems.report(
      "translations/{language}.json is missing, so site/{language} is no longer kept current"
    )
  }
}

// Brings the language's site up to date, and then writes the report that vouches for it.
fn publish(language: Language, sources: Sources, edit problems: Problems) {
  memory = project.load_memory(language)
  withdraw_outdated(language, sources)
  site.save_pages(language, sources.leaflets, memory)
  copy_other_files(language, sources, edit problems)

  report = readiness.report(sources.leaflets, sources.unreadable, memory, language)
  reports.save_report(language, report)
  Console.print(report.summary)
}

fn withdraw_outdated(language: Language, sources: Sources) {
  withdrawal.sync_withdrawals(language)
  for name in withdrawal.files_to_withdraw(language, sources) {
    withdrawal.withdraw(language, name)
    Console.print("{language}: moved {printf.replace_control_chars(name)} to withdrawn/{language}")
  }
}

fn copy_other_files(language: Language, sources: Sources, edit problems: Problems) {
  for name in sources.other_files {
    site.copy_original(language, name) catch e {
      problems.report("{name} wasn't copied to site/{language}: {e.unquoted()}")
    }
  }
}
