// Helpers that fill in an outgoing file, as a volunteer would.
import server/scenarios { run_command, write_file }
import ./scenes { text_of }

// An outgoing file, cut up as text so that the tests don't rely on the program's own XLIFF reader.
data SentFile { head: Text, units: List<SentUnit>, tail: Text }

// `target` is the whole of the unit's own <target>, which is the first that it has.
data SentUnit { before: Text, target: Text, after: Text }

fn SentFile.of(document: Str) -> SentFile {
  head = document.cut_text("<trans-unit").0
  parts = document[head.size..].split_text("</trans-unit>").list()
  units = parts[..parts.size - 1].map(unit => {
    before = unit.cut_text("<target").0
    after = unit.cut_text("</target>").1 else panic("each unit has a target")
    SentUnit { before, target: unit[before.size..unit.size - after.size], after }
  })

  SentFile { head, units, tail: parts[parts.size - 1] }
}

fn SentFile.text(self) -> Text {
  units = @units.map(unit => "{unit.before}{unit.target}{unit.after}</trans-unit>")
  @head + units.join("") + @tail
}

fn SentUnit.source(self) -> Str {
  (@before.cut_text("<source>").1 else panic("each unit has a source")).cut_text("</source>").0
}

pub fn outgoing_sources() -> List<Text> {
  SentFile.of(text_of("outgoing/de.xlf")).units.map(unit => copy unit.source())
}

// Extracts German, and fills in the blank targets in order.
pub fn translate(returned: Str, targets: [Text]) {
  expect run_command("extract de").exit_code == 0
  var file = SentFile.of(text_of("outgoing/de.xlf"))
  for target in targets {
    edit blank = file.units.first_where(unit => unit.target == "<target></target>")
      else panic("no blank target is left")
    blank.target = "<target>{target} </target>"
  }

  write_file(returned, file.text())
}

// Each unit is given as its position in the outgoing file, and what follows its source.
pub fn return_units(returned: Str, units: [(Size, Text)]) {
  sent = SentFile.of(text_of("outgoing/de.xlf"))
  chosen = units.map(((at, target)) => SentUnit { ..sent.units[at], target, after: "" })
  write_file(returned, SentFile { ..sent, units: chosen }.text())
}

// A unit whose id is written out, as in a file that an earlier version of the program sent.
pub data KnownUnit { id: Text, source: Text }

pub fn KnownUnit.with_target(self, target: Str, state: Str = "") -> Text {
  start_tag = if state.is_empty() { "<target>" } else { "<target state='{state}'>" }
  "<trans-unit id='{@id}'><source>{@source}</source>{start_tag}{target}</target></trans-unit>"
}

pub fn write_returned(returned: Str, units: [Text], language: Str = "de") {
  write_file(
    returned,
    "<xliff version='1.2' xmlns='urn:oasis:names:tc:xliff:document:1.2'>"
      + "<file original='help.html' source-language='en' target-language='{language}'>"
      + "<body>{units.join("")}</body></file></xliff>",
  )
}

pub type Effort = translated | confirmed_copy | unconfirmed_copy | wrong_codes

// Types over each unit's own target. A translation has `verb` in place of "Go".
pub fn filled_in(document: Str, effort: Effort, verb: Str) -> Text {
  var file = SentFile.of(document)
  for edit unit in file.units {
    translated = unit.source().replace("Go", verb)
    unit.target = match effort {
      :translated => "<target>{translated}</target>"
      :confirmed_copy => "<target state='final'>{unit.source()}</target>"
      :unconfirmed_copy => "<target>{unit.source()}</target>"
      :wrong_codes =>
        "<target>{translated.replace("</ph>", "0</ph>").replace("href=", "href=x")}</target>"
    }
  }

  file.text()
}
