// Says what changed between two wordings, for a volunteer whose editor doesn't show it.
import diff
import ./passages { Passage }
import ./similarity { is_word_char }

// As in: added “not”; “999” is now “112”
pub fn described(earlier: Passage, today: Passage) -> Text {
  before = terms_of(earlier)
  after = terms_of(today)
  steps = diff.items(before.map(term => term.text), after.map(term => term.text))

  var changes = List<Text>()
  for run in steps.split_where(step => step is :same(_, _)) {
    if run.is_empty() { continue }
    var removed = "", added = ""
    for step in run {
      if step is :removed(at) { removed.add(before[at].spaced()) }
      if step is :added(at) { added.add(after[at].spaced()) }
    }

    changes.push(match (removed.trim(), added.trim()) {
      ("", now) => "added “{now}”"
      (was, "") => "removed “{was}”"
      (was, now) => "“{was}” is now “{now}”"
    })
  }

  if changes.is_empty() { "only the spacing, or what's protected" } else { changes.join("; ") }
}

// A word, a punctuation mark or a code.
data Term { text: Text, is_after_space: Bool }

fn Term.spaced(self) -> Text {
  if @is_after_space { " {@text}" } else { @text }
}

fn terms_of(passage: Passage) -> List<Term> {
  var terms = List<Term>(), is_after_space = false
  for piece in passage.pieces {
    match piece {
      :code(code) =>
        terms.push(Term { text: code.text, is_after_space: replace(edit is_after_space, false) })
      :words(text) => {
        var is_in_word = false
        for c in text.chars {
          if is_in_word and is_word_char(c) {
            terms[terms.size - 1].text.push_char(c)
          } else if not c.is_space() {
            terms.push(Term { text: "{c}", is_after_space })
          }

          is_in_word = is_word_char(c)
          is_after_space = c.is_space()
        }
      }
    }
  }

  terms
}
