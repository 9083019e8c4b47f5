// A short way to write passages in tests. A code is in square brackets, as its id, a colon and its
// text: "Call [1:<b>][c1:999][1:</b>]". The id of markup that stands alone ends with a slash.
import ./memory { Memory }
import ./pages { Page }
import ./passages { Code, Passage, Piece, Role }

pub fn passage(written: Str) -> Passage {
  var pieces = List<Piece>()
  for part in written.split('[') {
    (inside, after) = part.cut(']')
    if after is not none { pieces.push(:code(code(inside))) }
    pieces.push(:words(after else inside))
  }

  Passage.of(pieces)
}

pub fn code(written: Str) -> Code {
  (id, some(text)) = written.cut(':') else panic("a code needs a colon")
  role: Role = if id.starts_with("c") {
    :contact
  } else if id.starts_with("t") {
    :loose
  } else if id.ends_with("/") {
    :markup
  } else if text.starts_with("</") {
    :close
  } else {
    :open
  }

  Code { role, id: id.trim_suffix("/"), text }
}

pub fn written(source: Passage) -> Text {
  source.pieces
    .map(piece => match piece {
      :words(text) => text
      :code(each) => "[{each.id}{if each.role is :markup { "/" } else { "" }}:{each.text}]"
    })
    .join("")
}

// Each pair is a source and its translation.
pub fn remembering(pairs: [(Text, Text)]) -> Memory {
  var memory = Memory.new()
  for (source, target) in pairs { _ = memory.offer(passage(source), passage(target)) }
  memory
}

// Offers a translation of each of the page's passages, and expects all to be accepted.
pub fn translate_all(edit memory: Memory, page: Page, translated: fn(Passage) -> Passage) {
  for source in page.passages() { expect memory.offer(source, translated(source)) is none }
}

const fragments: List<Text> = [
  "<p>",
  "</p>",
  "<li>",
  "<b>",
  "</b>",
  "<a href='x?a&b' title=Go>",
  "</a>",
  "<br>",
  "<pre>",
  "<img alt='A map'>",
  "<!-- c -->",
  "<code>",
  "</code>",
  "<i translate=no>",
  "</i>",
  "<title>t</title>",
  "<script>a<b</script>",
  " ",
  " ",
  "\r\n",
  "word",
  "Stop.",
  "é",
  "&amp;",
  "&nbsp;",
  "999",
  "gov.uk ",
]

const debris: List<Text> = [
  "<",
  ">",
  "</",
  "/>",
  "<!",
  "<!--",
  "<?",
  "</>",
  "<html",
  "<html lang>",
  "<!doctype html>",
  "<a ",
  "alt=",
  " lang=en",
  " dir=ltr",
  "=",
  "'",
  "\"",
  "&",
  "&#",
  "&#1;",
  "\u{0}",
  "\u{b}",
  "\u{feff}",
  "<textarea>",
  "<svg>",
  "<script>",
  "(",
  "+",
]

pub fn picked(choices: [Text], parts: [u8]) -> Text {
  parts.map(part => choices[Int(part) % choices.size]).join("")
}

// These make a page from a test's generated numbers.
pub fn sound_html(parts: [u8]) -> Text { picked(fragments, parts) }
pub fn damaged_html(parts: [u8]) -> Text { picked(fragments + debris, parts) }

// How closely two lists of words match, worked out slowly from the rule in NOTES.md.
pub fn plain_quality(a: [Text], b: [Text]) -> Int {
  var row = List.filled_by(b.size + 1, column => Int(column))
  for word in a {
    var next: List<Int> = [row[0] + 1]
    for at, other in b {
      next.push(min(min(next[at], row[at + 1]) + 1, row[at] + Int(word != other)))
    }

    row = next
  }

  longer = max(a.size, b.size)
  min(100 * (longer - row[b.size]) / longer, 99)
}
