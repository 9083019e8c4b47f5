// Keeps the files in outgoing/, without overwriting anything that someone has typed into one.
import codec
import io
import sha256
import ./languages { Language }
import ./xliff { Section, Xliff }

// If someone has been typing into the outgoing file, this renames it and returns its new name.
pub fn set_aside_edited_outgoing(language: Language) -> Text? {
  contents = io.read("outgoing/{language}.xlf") catch io.Error { reason: :missing, .. } {
    return none
  }

  if contents == with_checksum(contents.cut_bytes(checksum_start).0) { return none }
  name = "{language}.edited-{checksum(contents)}.xlf"
  io.rename("outgoing/{language}.xlf", "outgoing/{name}")
  "outgoing/{name}"
}

// XLIFF can't be empty, so there's no file when there's nothing to translate.
pub fn save_outgoing(language: Language, sections: [Section]) {
  if sections.is_empty() { return io.remove("outgoing/{language}.xlf") }
  io.make_folders("outgoing")
  io.save("outgoing/{language}.xlf", with_checksum(Xliff.write(sections)))
}

// An outgoing file ends with a comment that shows whether any of it has been edited.
const checksum_start = "<!-- checksum "

fn with_checksum(document: [u8]) -> List<u8> {
  concat([document, "{checksum_start}{checksum(document)} -->\n"])
}

fn checksum(contents: [u8]) -> Text { codec.hex(sha256.sha256(contents)[..6]) }
