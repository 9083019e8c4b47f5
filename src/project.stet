// The files of a project, which are all below the working folder:
//
//   pages/                  the leaflets, which are only ever read
//   translations/LANG.json  each language's memory
//   outgoing/LANG.xlf       what its translators have left to do
//   site/LANG/              the translated pages
//   reports/LANG.txt        which of those are ready
//   withdrawn/LANG/         what builds have taken out of site/LANG/
import file_details
import glue
import io
import json
import ./archive
import ./languages { Language }
import ./memory { Memory }
import ./pages { Leaflet, Page }
import ./passages { Passage }
import ./readiness { Unreadable }
import ./rebuild

// A reason why the command can't go on.
pub data Stop { message: Text }

// Runs take turns, so that neither loses what the other saves.
pub fn lock() -> io.Lock {
  if not io.exists("pages") { fail Stop { message: "there's no folder named pages here" } }
  io.make_folders("translations")
  io.lock("translations/")
}

pub data Sources {
  leaflets: List<Leaflet> = [],
  unreadable: List<Unreadable> = [],
  other_files: List<Text> = [],  // Pictures, styles and whatever else the pages may refer to.
}

// Every passage that a leaflet has today.
pub fn Sources.passages(self) -> Set<Passage> {
  claim @say_just(result)

  Set.of(@leaflets.flat_map(leaflet => leaflet.page.passages()))
}

pub spec fn Sources.say_just(self, current: Set<Passage>) -> Bool {
  (every leaflet in @leaflets {
    every slot in leaflet.page.sentences + leaflet.page.attributes { current.has(slot.passage) }
  })
    and every passage in current {
      any leaflet in @leaflets {
        any slot in leaflet.page.sentences + leaflet.page.attributes { slot.passage == passage }
      }
    }
}

// A leaflet that can't be read, or has an unclosed element, may say more than its passages do.
pub fn Sources.are_fully_read(self) -> Bool {
  @unreadable.is_empty() and @leaflets.all(leaflet => leaflet.page.unclosed.is_empty())
}

pub fn read_sources() -> Sources {
  var sources = Sources {}
  entries = io.walk("pages", name => not is_hidden(name), on_failure: (name, error) => {
    sources.unreadable.push(Unreadable { name, reason: "the folder can't be read: {error.reason}" })
  })

  for entry in entries.filter(is_visible_file) {
    if not is_page(entry.name) {
      if may_link_to_folder(entry) {
        reason = "it's a link that may lead to a folder of leaflets, and isn't followed"
        sources.unreadable.push(Unreadable { name: entry.name, reason })
      } else {
        sources.other_files.push(entry.name)
      }

      continue
    }

    page = Page.parse(io.read_text(entry.path)) catch e {
      reason = match e {
        io.Error(error) => "{error.reason}"
        glue.LibraryError(error) => error.message
      }

      sources.unreadable.push(Unreadable { name: entry.name, reason })
      continue
    }

    sources.leaflets.push(Leaflet { name: entry.name, page })
  }

  sources
}

// The program can't see what a link leads to if that's missing or outside pages/. It's then taken
// for a folder, unless both names are plainly a file's.
fn may_link_to_folder(entry: io.WalkEntry) -> Bool {
  if entry.stat.kind is not :link { return false }
  if (io.stat(entry.path) catch _ { none }) is some(found) { return found.kind is :folder }
  not (is_named_as_file(entry.name) and is_named_as_file(file_details.link_target(entry.path)))
}

const file_endings: List<Text> = [
  ".css", ".doc", ".docx", ".gif", ".ico", ".jpeg", ".jpg", ".js", ".mp3", ".mp4", ".odt", ".pdf",
  ".png", ".svg", ".ttf", ".txt", ".webp", ".woff", ".woff2",
]

fn is_named_as_file(name: [u8]) -> Bool {
  file_endings.any(ending => name.lower_ascii().ends_with(ending))
}

fn is_visible_file(entry: io.WalkEntry) -> Bool {
  entry.stat.kind is not :folder and not is_hidden(entry.name)
}

fn is_hidden(name: Str) -> Bool { name.starts_with(".") or name.contains("/.") }

fn is_page(name: Str) -> Bool { name.lower_ascii().cut_last('.').1 is some("html" | "htm") }

// A language belongs to the project once it has a memory, even an empty one.
pub fn known_languages() -> List<Language> {
  io.list_names("translations").filter_map(name => Language.of(try name.strip_suffix(".json")))
}

// This can't replace a memory that's already there.
pub fn add_language(language: Language) {
  io.save_new("translations/{language}.json", Memory.new().encode())
}

pub fn load_memory(language: Language) -> Memory {
  Memory.decode(io.read("translations/{language}.json")) catch json.Error(error) {
    fail Stop { message: "translations/{language}.json is damaged: {error}" }
  }
}

pub fn save_memory(language: Language, memory: Memory) {
  io.save("translations/{language}.json", memory.encode())
}

// Returns the language's folder in site/, having made it if it's missing.
fn open_site(language: Language) -> Path {
  site: Path = "site/{language}"
  if overlap(site, "pages") {
    fail Stop {
      message: "pages and site/{language} overlap, so building would change the leaflets",
    }
  }

  io.make_folders(site)
  site
}

fn overlap(a: Path, b: Path) -> Bool { io.is_within(a, b) or io.is_within(b, a) }

// Returns the files in the language's site that have no original, or whose leaflet can't be read,
// in order of name. They would pass as current.
pub fn files_to_withdraw(language: Language, sources: Sources) -> List<Text> {
  originals = Set.of(sources.leaflets.map(leaflet => leaflet.name) + sources.other_files)
  entries = io.walk(open_site(language), name => not is_hidden(name))
  published = entries.filter(is_visible_file).map(entry => entry.name)
  published.filter(name => not originals.has(name)).sorted()
}

pub fn withdraw(language: Language, name: Str) {
  site: Path = "site/{language}"
  withdrawn: Path = "withdrawn/{language}"
  if overlap(withdrawn, site) or overlap(withdrawn, "pages") {
    fail Stop {
      message: "withdrawn/{language} overlaps pages or site/{language}, so {name} can't be moved there",
    }
  }

  archive.move_into(withdrawn, name, below(site, name))

  // A folder that's been emptied goes too, since a file may be about to take its name.
  var emptied = name
  while emptied.cut_last('/') is (folder, some(_))
      and io.remove_folder_if_empty(below(site, folder)) {
    emptied = folder
  }
}

// A build that was cut short may have left a move that a power cut would undo.
pub fn sync_withdrawals(language: Language) {
  if not io.exists("withdrawn/{language}") { return }
  io.sync_tree("withdrawn/{language}")
  io.sync_tree(open_site(language))
}

pub fn save_pages(language: Language, leaflets: [Leaflet], memory: Memory) {
  _ = open_site(language)
  for leaflet in leaflets {
    save_in_site(language, leaflet.name, rebuild.rebuild(leaflet.page, memory, language))
  }
}

pub fn copy_to_site(language: Language, name: Str) {
  save_in_site(language, name, io.read(below("pages", name)))
}

fn save_in_site(language: Language, name: Str, contents: [u8]) {
  site: Path = "site/{language}"
  if name.cut_last('/') is (folder, some(_)) { io.make_folders(below(site, folder)) }
  io.save(below(site, name), contents)
}

fn below(folder: Path, name: Str) -> Path {
  folder.inside(name) else panic("a name from a listing stays inside its folder")
}
