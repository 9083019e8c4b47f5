// Writes the translated pages to site/, with the other files that they need.
import io
import ./folders { below, overlap }
import ./languages { Language }
import ./memory { Memory }
import ./pages { Leaflet }
import ./problems { Stop }
import ./rebuild

// Returns the language's folder in site/, having made it if it's missing.
pub fn open_site(language: Language) -> Path {
  site: Path = "site/{language}"
  if overlap(site, "pages") {
    fail Stop {
      message: "pages and site/{language} overlap, so building would change the leaflets",
    }
  }

  io.make_folders(site)
  site
}

pub fn save_pages(language: Language, leaflets: [Leaflet], memory: Memory) {
  _ = open_site(language)
  for leaflet in leaflets {
    save_in_site(language, leaflet.name, rebuild.rebuild(leaflet.page, memory, language))
  }
}

pub fn copy_original(language: Language, name: Str) {
  save_in_site(language, name, io.read(below("pages", name)))
}

fn save_in_site(language: Language, name: Str, contents: [u8]) {
  site: Path = "site/{language}"
  if name.cut_last('/') is (folder, some(_)) { io.make_folders(below(site, folder)) }
  io.save(below(site, name), contents)
}
