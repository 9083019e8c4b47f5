// A project's lock, languages and memories. Its files are all below the working folder:
//
//   pages/                  the leaflets, which are only ever read    sources.stet
//   translations/LANG.json  each language's memory                    this module
//   outgoing/LANG.xlf       what its translators have left to do      outbox.stet
//   site/LANG/              the translated pages                      site.stet
//   reports/LANG.txt        which of those are ready                  reports.stet
//   withdrawn/LANG/         what builds have taken out of site/LANG/  withdrawal.stet
import io
import json
import ./languages { Language }
import ./memory { Memory }
import ./problems { Stop }

// Runs take turns, so that neither loses what the other saves.
pub fn lock() -> io.Lock {
  if not io.exists("pages") { fail Stop { message: "there's no folder named pages here" } }
  io.make_folders("translations")
  io.lock("translations/")
}

// A language belongs to the project once it has a memory, even an empty one.
pub fn known_languages() -> List<Language> {
  io.list_names("translations").filter_map(name => Language.of(try name.strip_suffix(".json")))
}

// Fails if there are none.
pub fn required_languages() -> List<Language> {
  known = known_languages()
  if known.is_empty() {
    fail Stop { message: "there are no languages yet, so name one, as in: leaflets extract ar" }
  }

  known
}

// Reads the tags on a command line, whether or not the project has those languages.
pub fn named_languages(tags: [Text]) -> List<Language> {
  var named = List<Language>()
  for tag in tags {
    named.push_unique(languages.parse(tag)
      else fail Stop { message: "{tag} isn't a language tag, such as ar or pt-br" })
  }

  named
}

// This can't replace a memory that's already there.
pub fn add_language(language: Language) {
  io.save_new("translations/{language}.json", Memory.new().encode())
}

pub fn load_memory(language: Language) -> Memory {
  Memory.decode(io.read("translations/{language}.json")) catch json.Error(error) {
    fail Stop { message: "translations/{language}.json is damaged: {error}" }
  }
}

pub fn save_memory(language: Language, memory: Memory) {
  io.save("translations/{language}.json", memory.encode())
}
