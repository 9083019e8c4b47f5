// Writes and reads XLIFF 1.2, with Python's xml.etree.ElementTree. xliff.py answers the port.
import glue
import ./passages { Piece }
import ./suggestions { Suggestion }

pub data Unit {
  id: Text,
  source: List<Piece>,
  target: List<Piece> = [],
  // What the translator's editor says of the target, such as "final" or "fuzzy-match".
  state: Text = "",
  notes: List<Text> = [],
  suggestion: Suggestion? = none,  // It's written as <alt-trans>, and never read back.
}

// The units of one leaflet, which XLIFF calls a file.
pub data Section { page: Text, source_language: Text, target_language: Text, units: List<Unit> }

pub port Xliff {
  write(sections: [Section]) readonly -> Text
  parse(document: [u8]) readonly -> List<Section> fails glue.LibraryError
}
