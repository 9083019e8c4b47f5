// Finds and reads the leaflets in pages/.
import file_details
import glue
import io
import ./folders { is_hidden, is_unhidden_file }
import ./pages { Leaflet, Page }
import ./passages { Passage }
import ./readiness { Unreadable }

pub data Sources {
  leaflets: List<Leaflet> = [],
  unreadable: List<Unreadable> = [],
  other_files: List<Text> = [],  // Pictures, styles and whatever else the pages may refer to.
}

// Every passage that a leaflet has today.
pub fn Sources.passages(self) -> Set<Passage> {
  claim @say_just(result)

  Set.of(@leaflets.flat_map(leaflet => leaflet.page.passages()))
}

pub spec fn Sources.say_just(self, current: Set<Passage>) -> Bool {
  (every leaflet in @leaflets {
    every slot in leaflet.page.sentences + leaflet.page.attributes { current.has(slot.passage) }
  })
    and every passage in current {
      any leaflet in @leaflets {
        any slot in leaflet.page.sentences + leaflet.page.attributes { slot.passage == passage }
      }
    }
}

// A leaflet that can't be read, or has an unclosed element, may say more than its passages do.
pub fn Sources.are_fully_read(self) -> Bool {
  @unreadable.is_empty() and @leaflets.all(leaflet => leaflet.page.unclosed.is_empty())
}

pub fn Sources.read() -> Sources {
  var sources = Sources {}
  entries = io.walk("pages", name => not is_hidden(name), on_failure: (name, error) => {
    sources.unreadable.push(Unreadable { name, reason: "the folder can't be read: {error.reason}" })
  })

  for entry in entries.filter(is_unhidden_file) {
    if not is_page(entry.name) {
      if may_link_to_folder(entry) {
        reason = "it's a link that may lead to a folder of leaflets, and isn't followed"
        sources.unreadable.push(Unreadable { name: entry.name, reason })
      } else {
        sources.other_files.push(entry.name)
      }

      continue
    }

    page = Page.parse(io.read_text(entry.path)) catch e {
      reason = match e {
        io.Error(error) => "{error.reason}"
        glue.LibraryError(error) => error.message
      }

      sources.unreadable.push(Unreadable { name: entry.name, reason })
      continue
    }

    sources.leaflets.push(Leaflet { name: entry.name, page })
  }

  sources
}

// The program can't see what a link leads to if that's missing or outside pages/. It's then taken
// for a folder, unless both names are plainly a file's.
fn may_link_to_folder(entry: io.WalkEntry) -> Bool {
  if entry.stat.kind is not :link { return false }
  if (io.stat(entry.path) catch _ { none }) is some(found) { return found.kind is :folder }
  not (is_named_as_file(entry.name) and is_named_as_file(file_details.link_target(entry.path)))
}

const file_endings: List<Text> = [
  ".css", ".doc", ".docx", ".gif", ".ico", ".jpeg", ".jpg", ".js", ".mp3", ".mp4", ".odt", ".pdf",
  ".png", ".svg", ".ttf", ".txt", ".webp", ".woff", ".woff2",
]

fn is_named_as_file(name: [u8]) -> Bool {
  file_endings.any(ending => name.lower_ascii().ends_with(ending))
}

fn is_page(name: Str) -> Bool { name.lower_ascii().cut_last('.').1 is some("html" | "htm") }
