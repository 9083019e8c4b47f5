// Decides where invisible marks go in right-to-left text, so that what's protected reads as it does
// in the leaflet. Without them, "020 7946 0000" would show as "0000 7946 020".
import unicode
import ./contacts
import ./passages { Passage, Piece }

pub table Mark  | html: Str {
  nothing       | ""
  start         | "&#x2066;"
  end           | "&#x2069;"
  left_to_right | "&#x200e;"
}

// A code's marks go before and after it. Words may end one isolate and start the next, so theirs go
// after the first `lead` bytes and before the last `trail`.
pub data Marks { first: Mark = :nothing, last: Mark = :nothing, lead: Size = 0, trail: Size = 0 }

type Kind =
  | protected
  | letter  // It's part of what's protected if it touches that, as in "EX160" or "566#".
  | joiner  // A hyphen, a tag or the space between a number's groups.
  | unseen  // An invisible character, which may set a direction of its own.
  | other

// A code, or a character of the words. `start` and `end` are its place in those words.
data Item { kind: Kind, piece: Size, start: Size = 0, end: Size = 0, depth_change: Int = 0 }

// Returns each piece's marks.
pub fn marks_for(pieces: [Piece]) -> List<Marks> {
  claim result.size == pieces.size

  var marks = List.filled(pieces.size, Marks {})
  items = items_of(pieces)
  for run in items.split_where(item => item.kind is :other) {
    if not run.any(item => item.kind is :protected) { continue }

    isolated = without_spare_joiners(run)
    reset_after_unseen(pieces, isolated, edit marks)
    (first, last) = (isolated[0], isolated[isolated.size - 1])
    if pieces[first.piece] is :words(text) {
      marks[first.piece].last = :start
      marks[first.piece].trail = text.size - first.start
    } else {
      marks[first.piece].first = :start
    }

    if pieces[last.piece] is :words(_) {
      marks[last.piece].first = :end
      marks[last.piece].lead = last.end
    } else {
      marks[last.piece].last = :end
    }
  }

  marks
}

// A translator's direction mark between a letter and a number would reverse the number's groups.
fn reset_after_unseen(pieces: [Piece], isolated: [Item], edit marks: [Marks]) {
  var is_after_unseen = false
  for item in isolated {
    if item.kind is :unseen { is_after_unseen = true }
    if pieces[item.piece] is :code(_) and replace(edit is_after_unseen, false) {
      marks[item.piece].first = :left_to_right
    }
  }
}

// Trims a run to its letters and codes, and the tags that pair with those among them. An element
// such as <bdi> would end an isolate that started inside it.
fn without_spare_joiners(run: [Item]) -> [Item] {
  first = run.find_where(is_shown) else panic("the run has something protected")
  end = 1 + (run.find_last_where(is_shown) else first)

  var depths: List<Int> = [0]
  for item in run { depths.push(depths[depths.size - 1] + item.depth_change) }
  outermost = depths[first..end + 1].min() else panic("the range isn't empty")
  run[
    first - steps_out(depths[..first + 1].reversed(), outermost)
      ..end + steps_out(depths[end..], outermost)
  ]
}

fn is_shown(item: Item) -> Bool { item.kind is :protected | :letter }

// The fewest steps that get as near to this depth as any do.
fn steps_out(depths: [Int], wanted: Int) -> Size {
  depths.find_min_by(depth => max(depth, wanted)) else panic("the list isn't empty")
}

fn items_of(pieces: [Piece]) -> List<Item> {
  var depth_changes = List.filled(pieces.size, 0), items = List<Item>()
  for extent in Passage { pieces }.extents() {
    if extent.end == pieces.size { continue }
    depth_changes[extent.first - 1] = 1
    depth_changes[extent.end] = -1
  }

  for at, piece in pieces {
    match piece {
      :words(text) => for (start, c) in unicode.char_indices(text) {
        items.push(Item { kind: kind_of(c), piece: at, start, end: start + c.utf8_size() })
      }
      :code(_) => {
        shown = piece.shown()
        kind: Kind = if shown == "\n" {
          :other
        } else if shown.is_blank() {
          :joiner
        } else {
          :protected
        }

        items.push(Item { kind, piece: at, depth_change: depth_changes[at] })
      }
    }
  }

  items
}

fn kind_of(c: Char) -> Kind {
  if unicode.is_default_ignorable(c) { return :unseen }
  if contacts.is_dash(c) { return :joiner }
  is_accent = c is '\u{300}'..='\u{36f}'
  if unicode.script(c) is :latin or is_accent or c.is_digit() or c is '*' | '#' {
    :letter
  } else {
    :other
  }
}
