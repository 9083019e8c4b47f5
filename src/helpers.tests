// A short way to write passages in tests. A code is in square brackets, as its id, a colon and its
// text: "Call [1:<b>][c1:999][1:</b>]". The id of markup that stands alone ends with a slash.
import ./passages { Code, Passage, Piece, Role }

pub fn passage(written: Str) -> Passage {
  var pieces = List<Piece>()
  for part in written.split('[') {
    (inside, after) = part.cut(']')
    if after is not none { pieces.push(:code(code(inside))) }
    pieces.push(:words(after else inside))
  }

  Passage.of(pieces)
}

pub fn code(written: Str) -> Code {
  (id, some(text)) = written.cut(':') else panic("a code needs a colon")
  role: Role = if id.starts_with("c") {
    :contact
  } else if id.ends_with("/") {
    :markup
  } else if text.starts_with("</") {
    :close
  } else {
    :open
  }

  Code { role, id: id.trim_suffix("/"), text }
}

pub fn written(source: Passage) -> Text {
  source.pieces
    .map(piece => match piece {
      :words(text) => text
      :code(each) => "[{each.id}{if each.role is :markup { "/" } else { "" }}:{each.text}]"
    })
    .join("")
}
