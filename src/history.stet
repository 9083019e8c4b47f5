// The translations that a language had before a build, for noticing one that comes back pasted
// under similar wording.
import html
import unicode
import ./characters { is_space_ignorable_or_control }
import ./memory { Memory }
import ./passages { Passage, Piece }
import ./similarity { Wordings }

pub type History {
  sources: Set<Passage>,
  wordings: Wordings,                // Those of `sources`, in the same order.
  positions: Map<Text, List<Size>>,  // The sources that had a translation with each look.
}

pub fn History.of(memory: Memory) -> History {
  var sources = Set<Passage>(), positions = Map<Text, List<Size>>()
  for pair in memory.translations_in_use() + memory.past_translations() {
    sources.add(pair.source)
    position = sources.position(pair.source) else panic("it has just been added")
    for look in looks_of(pair.target) { positions.get_or_insert(look, []).push(position) }
  }

  wordings = Wordings.of(sources.keys())
  History { sources, wordings, positions }
}

// Whether other wording that matches the source had a translation that's like this one.
pub fn History.is_repeated_by(self, source: Passage, target: Passage) -> Bool {
  own = @sources.position(source)
  looks_of(target).any(look => {
    positions = @positions.get(look) else return false
    @wordings.may_match_any(source, positions.filter(position => position != own))
  })
}

pub fn are_alike(a: Passage, b: Passage) -> Bool {
  looks = looks_of(a)
  looks_of(b).any(look => looks.has(look))
}

// A translation's words without its codes, and also with what they show, since a name or a short
// number may be a code in one passage and words in the next.
fn looks_of(target: Passage) -> List<Text> {
  var looks: List<Text> = [look_of(target.own_words())]
  looks.push_unique(look_of(target.pieces.map(decoded).join("")))
  looks
}

fn decoded(piece: Piece) -> Text {
  is_html = piece is :code(code) and code.role is :markup
  if is_html { html.unescape(piece.shown()) } else { piece.shown() }
}

// Leaves out spacing, invisible characters and how accents are encoded.
fn look_of(text: Str) -> Text {
  var look = ""
  for c in text.chars {
    if not is_space_ignorable_or_control(c) { look.push_char(c) }
  }

  unicode.nfd(look)
}
