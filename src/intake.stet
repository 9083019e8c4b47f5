// Takes in the files that translators return.
import cli
import glue
import io
import ./exchange { Outcome }
import ./history { History }
import ./languages { Language }
import ./passages { Passage }
import ./problems { Problems }
import ./project
import ./xliff { Section, Xliff }

// Offers a returned file's units to the memory of each language that it names. `histories` keeps
// what each language had before this build's first file.
pub fn take_in(
  file: cli.File,
  current: Set<Passage>,
  restore: Bool,
  edit histories: Map<Language, History>,
  edit problems: Problems,
) {
  sections = read_returned(file, edit problems)
  for tag, group in sections.group_by(section => section.target_language.lower_ascii()) {
    language = project.known_languages().first_where(known => known == tag) else {
      problems.report("{file}: its target-language, \"{tag}\", isn't one of this project's")
      continue
    }

    var memory = project.load_memory(language)
    history = histories.get_or_insert_by(language, () => History.of(memory))
    var tally = Tally {}
    for unit in group.flat_map(section => section.units) {
      outcome = exchange.receive(edit memory, history, current, unit, restore)
      tally.add(outcome)
      if why_refused(outcome) is some(reason) {
        problems.report("{file}: refused {Passage.of(unit.source).quoted()}, because {reason}")
      }
    }

    project.save_memory(language, memory)
    Console.print("{file}: {tally.summary()}")
  }
}

fn read_returned(file: cli.File, edit problems: Problems) -> List<Section> {
  Xliff.parse(io.read(file.path())) catch e {
    problems.report(match e {
      io.Error(error) => error.unquoted()
      glue.LibraryError(error) => "{file}: {error.message}"
    })

    []
  }
}

// How many of a file's units had each outcome.
data Tally {
  accepted: Int = 0,
  refused: Int = 0,
  unfinished: Int = 0,
  superseded: Int = 0,
  unconfirmed: Int = 0,
}

fn Tally.add(edit self, outcome: Outcome) {
  match outcome {
    :accepted => @accepted += 1
    :outdated | :source_edited | :refused(_) => @refused += 1
    :unfinished => @unfinished += 1
    :superseded => @superseded += 1
    :unconfirmed => @unconfirmed += 1
  }
}

fn Tally.summary(self) -> Text {
  var counts = "{@accepted} accepted, {@refused} refused, {@unfinished} unfinished"
  if @superseded > 0 { counts.add(", {@superseded} superseded") }
  if @unconfirmed > 0 { counts.add(", {@unconfirmed} unconfirmed") }
  counts
}

// Returns none unless the unit counts as refused.
fn why_refused(outcome: Outcome) -> Text? {
  match outcome {
    :outdated => "no leaflet says this any more"
    :source_edited => "its source or its id was edited"
    :refused(refusal) => refusal.reason()
    :accepted | :unfinished | :superseded | :unconfirmed => none
  }
}
