// Helpers that fill in an outgoing file, as a volunteer would.
import server/scenarios { run_command, write_file }
import ./scenes { text_of }

// Extracts German, and fills in the targets in order, as a translator would.
pub fn translate(returned: Str, targets: [Text]) {
  expect run_command("extract de").exit_code == 0
  var document = text_of("outgoing/de.xlf")
  for target in targets {
    document = document.replace_first("<target></target>", "<target>{target} </target>")
  }

  write_file(returned, document)
}

// Each unit is given as its position in the outgoing file, and what follows its source.
pub fn return_units(returned: Str, units: [(Size, Text)]) {
  sent = text_of("outgoing/de.xlf")
  parts = sent.split_text("<trans-unit").list()
  var document = copy parts[0]
  for (at, rest) in units {
    document.add("<trans-unit{parts[at + 1].cut_text("<target").0}{rest}</trans-unit>")
  }

  write_file(returned, document + "</body></file></xliff>")
}

pub type Effort = translated | confirmed_copy | unconfirmed_copy | wrong_codes

// Types over each unit's own target, which is the first that it has.
pub fn filled_in(document: Str, effort: Effort, verb: Str) -> Text {
  document.split_text("<trans-unit")
    .map(unit => {
      (before, some(rest)) = unit.cut_text("<target") else return copy unit
      source = (before.cut_text("<source>").1 else "").cut_text("</source>").0
      translated = source.replace("Go", verb)
      target = match effort {
        :translated => "<target>{translated}"
        :confirmed_copy => "<target state='final'>{source}"
        :unconfirmed_copy => "<target>{source}"
        :wrong_codes =>
          "<target>" + translated.replace("</ph>", "0</ph>").replace("href=", "href=x")
      }

      "{before}{target}</target>{rest.cut_text("</target>").1 else ""}"
    })
    .join("<trans-unit")
}
