// Finds where invisible marks go in a passage, so that what's protected reads from left to right.
// number_order.stet says when they're used.
import unicode
import ./characters { is_ignorable, is_short_dash }
import ./passages { Passage, Piece }

pub table DirectionMark | html: Str {
  nothing               | ""
  isolate_start         | "&#x2066;"
  isolate_end           | "&#x2069;"
  left_to_right         | "&#x200e;"
}

pub data CodeMarks { before: DirectionMark = :nothing, after: DirectionMark = :nothing }

// Words lie between codes, so they may end the isolate of the code before them, and then start that
// of the next. These are offsets in the words.
pub data WordMarks { isolate_end: Size? = none, isolate_start: Size? = none }

// The marks of a passage's pieces, by their positions. A piece that has none is left out.
pub data PassageMarks { codes: Map<Size, CodeMarks> = Map(), words: Map<Size, WordMarks> = Map() }

type ItemKind =
  | protected
  | letter     // It's part of what's protected if it touches that, as in "EX160" or "566#".
  | joiner     // A hyphen, a tag or the space between a number's groups.
  | ignorable  // It may set a direction of its own.
  | other

// A code, or a character of the words. `start` and `end` are its place in those words.
data Item { kind: ItemKind, piece: Size, start: Size = 0, end: Size = 0, depth_change: Int = 0 }

pub fn place_marks(pieces: [Piece]) -> PassageMarks {
  var marks = PassageMarks {}
  items = items_of(pieces)
  for run in items.split_where(item => item.kind is :other) {
    if not run.any(item => item.kind is :protected) { continue }

    isolated = without_spare_joiners(run)
    reset_after_ignorable(pieces, isolated, edit marks)
    (first, last) = (isolated[0], isolated[isolated.size - 1])
    if pieces[first.piece] is :words(_) {
      marks.words.get_or_insert(first.piece, WordMarks {}).isolate_start = first.start
    } else {
      marks.codes.get_or_insert(first.piece, CodeMarks {}).before = :isolate_start
    }

    if pieces[last.piece] is :words(_) {
      marks.words.get_or_insert(last.piece, WordMarks {}).isolate_end = last.end
    } else {
      marks.codes.get_or_insert(last.piece, CodeMarks {}).after = :isolate_end
    }
  }

  marks
}

// A translator's direction mark between a letter and a number would reverse the number's groups.
fn reset_after_ignorable(pieces: [Piece], isolated: [Item], edit marks: PassageMarks) {
  var is_after_ignorable = false
  for item in isolated {
    if item.kind is :ignorable { is_after_ignorable = true }
    if pieces[item.piece] is :code(_) and replace(edit is_after_ignorable, false) {
      marks.codes.get_or_insert(item.piece, CodeMarks {}).before = :left_to_right
    }
  }
}

// Trims a run to its letters and codes, and the tags that pair with those among them. An element
// such as <bdi> would end an isolate that started inside it.
fn without_spare_joiners(run: [Item]) -> [Item] {
  first = run.find_where(is_shown) else panic("the run has something protected")
  end = 1 + (run.find_last_where(is_shown) else first)

  var depths: List<Int> = [0]
  for item in run { depths.push(depths[depths.size - 1] + item.depth_change) }
  outermost = depths[first..end + 1].min() else panic("the range isn't empty")
  run[
    first - steps_out(depths[..first + 1].reversed(), outermost)
      ..end + steps_out(depths[end..], outermost)
  ]
}

fn is_shown(item: Item) -> Bool { item.kind is :protected | :letter }

// The fewest steps that get as near to this depth as any do.
fn steps_out(depths: [Int], wanted: Int) -> Size {
  depths.find_min_by(depth => max(depth, wanted)) else panic("the list isn't empty")
}

fn items_of(pieces: [Piece]) -> List<Item> {
  var depth_changes = List.filled(pieces.size, 0), items = List<Item>()
  for extent in Passage { pieces }.extents() {
    if extent.end == pieces.size { continue }
    depth_changes[extent.first - 1] = 1
    depth_changes[extent.end] = -1
  }

  for at, piece in pieces {
    match piece {
      :words(text) => for (start, c) in unicode.char_indices(text) {
        items.push(Item { kind: kind_of(c), piece: at, start, end: start + c.utf8_size() })
      }
      :code(_) => {
        shown = piece.shown()
        kind: ItemKind = if shown == "\n" {
          :other
        } else if shown.is_blank() {
          :joiner
        } else {
          :protected
        }

        items.push(Item { kind, piece: at, depth_change: depth_changes[at] })
      }
    }
  }

  items
}

fn kind_of(c: Char) -> ItemKind {
  if is_ignorable(c) { return :ignorable }
  if is_short_dash(c) { return :joiner }
  is_accent = c is '\u{300}'..='\u{36f}'
  if unicode.script(c) is :latin or is_accent or c.is_digit() or c is '*' | '#' {
    :letter
  } else {
    :other
  }
}
