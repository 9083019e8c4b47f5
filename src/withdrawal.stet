// Moves what no longer has an original from site/ to withdrawn/.
import io
import ./archive
import ./folders { below, is_hidden, is_unhidden_file, overlap }
import ./languages { Language }
import ./problems { Stop }
import ./site { open_site }
import ./sources { Sources }

// Returns the files in the language's site that have no original, or whose leaflet can't be read,
// in order of name. They would pass as current.
pub fn files_to_withdraw(language: Language, sources: Sources) -> List<Text> {
  originals = Set.of(sources.leaflets.map(leaflet => leaflet.name) + sources.other_files)
  entries = io.walk(open_site(language), name => not is_hidden(name))
  published = entries.filter(is_unhidden_file).map(entry => entry.name)
  published.filter(name => not originals.has(name)).sorted()
}

pub fn withdraw(language: Language, name: Str) {
  site: Path = "site/{language}"
  withdrawn: Path = "withdrawn/{language}"
  if overlap(withdrawn, site) or overlap(withdrawn, "pages") {
    fail Stop {
      message: "withdrawn/{language} overlaps pages or site/{language}, so {name} can't be moved there",
    }
  }

  archive.move_into(withdrawn, name, below(site, name))

  // A folder that's been emptied goes too, since a file may be about to take its name.
  var emptied = name
  while emptied.cut_last('/') is (folder, some(_))
      and io.remove_folder_if_empty(below(site, folder)) {
    emptied = folder
  }
}

// A build that was cut short may have left a move that a power cut would undo.
pub fn sync_withdrawals(language: Language) {
  if not io.exists("withdrawn/{language}") { return }
  io.sync_tree("withdrawn/{language}")
  io.sync_tree(open_site(language))
}
