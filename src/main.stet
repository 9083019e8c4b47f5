// leaflets extract [LANGUAGE...]
// leaflets build [--restore] [RETURNED...]
// leaflets prune [LANGUAGE...]
//
// Exits with 1 if it finished but had to leave something out, and with 2 if it couldn't finish.
import cli
import io
import ./build
import ./extract
import ./outbox
import ./problems { Problems, Stop, complain }
import ./project
import ./prune { is_safely_pruned }
import ./readiness
import ./reports
import ./site
import ./sources { Sources }
import ./withdrawal

// Sends the HTML leaflets in pages/ to translators, and builds the translated pages.
data Options { command: Command }

type Command =
  | extract(languages: List<Text>)  // write what's left to translate to outgoing/
  // take in returned files, and write site/ and reports/
  | build(returned: List<cli.File>, BuildOptions)
  | prune(languages: List<Text>)  // clear the translations that no leaflet uses

data BuildOptions {
  restore: Bool,  // accept translations that others have replaced
}

Options is cli.Cli { command as "COMMAND" }
BuildOptions is cli.Cli

// A memory that's saved has a translation of each passage that had one when it was loaded, unless
// it has been pruned.
claim before project.save_memory(language, now) {
  last project.load_memory(language) returned was
    and (now.covers(was)
      or (last Sources.read returned sources and is_safely_pruned(now, was, sources)))
}

// An outgoing file is replaced only once it's been checked for someone's work.
claim before outbox.save_outgoing(language, _) {
  outbox.set_aside_edited_outgoing(language) returned _
}

// No page changes while an earlier report vouches for it.
claim before site.save_pages(language, _, _) { reports.remove_report(language) returned _ }
claim before withdrawal.withdraw(language, _) { reports.remove_report(language) returned _ }

// A language's pages are built from its own memory.
claim before site.save_pages(language, _, used) {
  last project.load_memory(language) returned loaded and identical(used, loaded)
}

// A report is made from the very leaflets and memory that its language's pages were built from.
claim before reports.save_report(language, report) {
  last site.save_pages(language, leaflets, used) returned _
    and last Sources.read returned sources
    and identical(leaflets, sources.leaflets)
    and report == readiness.report(leaflets, sources.unreadable, used, language)
}

fn main() -> u8 {
  options = cli.read<Options>("leaflets") catch e { return cli.report(e) }
  var problems = Problems {}
  match options.command {
    :extract(tags) => extract.run(tags, edit problems)
    :build(returned, flags) => build.run(returned, flags.restore, edit problems)
    :prune(tags) => prune.run(tags, edit problems)
  } catch e {
    return match e {
      Stop(stop) => complain(2, stop.message)
      io.Error(error) => complain(2, error.unquoted())
    }
  }

  if problems.were_found { 1 } else { 0 }
}
