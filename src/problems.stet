// How a command says what went wrong.
import io
import system
import ./sources { Sources }

// A reason why the command can't go on.
pub data Stop { message: Text }

// Tells the user about things that are left out, while the rest of the work goes on.
pub data Problems { were_found: Bool = false }

pub fn Problems.report(edit self, message: Str) {
  @were_found = true
  _ = complain(1, message)
}

pub fn complain(exit_code: u8, message: Str) -> u8 {
  io.report(exit_code, "leaflets: {system.unquoted_line(message)}")
}

// Names each leaflet or folder that may say more than could be read.
pub fn Problems.report_unread(edit self, sources: Sources) {
  for page in sources.unreadable { @report("pages/{page.name}: {page.reason}") }
  for leaflet in sources.leaflets {
    for element in leaflet.page.unclosed { @report("pages/{leaflet.name}: {element.reason()}") }
  }
}
