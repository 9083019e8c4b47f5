// Measures how closely two wordings match, word by word, and finds the closest among many.
import unicode
import ./passages { Passage }

const min_quality = 60
const max_quality = 99

// Comparing two wordings takes time in proportion to the product of their lengths.
const max_words = 1000

pub fn is_word_char(c: Char) -> Bool {
  unicode.is_letter(c)
    or unicode.is_digit(c)
    or unicode.category(c) is :nonspacing_mark | :spacing_mark | :enclosing_mark
}

fn words_to_match(passage: Passage) -> List<Text> {
  var spaced = ""
  for piece in passage.pieces {
    match piece {
      :words(text) => for c in text.chars {
        spaced.push_char(if is_word_char(c) { c } else { ' ' })
      }
      :code(code) => if code.role is :markup | :contact { spaced.add(" <ph> ") }
    }
  }

  folded = unicode.name_key(spaced)
  folded.words().map(word => copy word)
}

// `longer` is the number of words in the longer wording, of which `unchanged` need no edit.
fn quality(unchanged: Int, longer: Int) -> Int {
  if unchanged == 0 { 0 } else { min(100 * unchanged / longer, max_quality) }
}

// A list of wordings. Each word is kept as its position in the vocabulary.
pub type Wordings { vocabulary: Map<Text, List<Use>> = Map(), words: List<List<Size>> = [] }

// The wording at this position has the word `count` times.
data Use { position: Size, count: Size }

pub fn Wordings.of(passages: [Passage]) -> Wordings {
  var wordings = Wordings {}
  for position, passage in passages {
    var words = List<Size>()
    for word in words_to_match(passage) {
      number = wordings.vocabulary.position_or_insert(word, [])
      words.push(number)
      edit uses = wordings.vocabulary.value_at(number)
      if edit uses.last() is some(last) and last.position == position {
        last.count += 1
      } else {
        uses.push(Use { position, count: 1 })
      }
    }

    wordings.words.push(words)
  }

  wordings
}

pub data Match { position: Size, quality: Int }

// Returns the best match that's good enough, and among equals the last.
pub fn Wordings.closest(self, passage: Passage) -> Match? {
  words = words_to_match(passage)
  pattern = try @pattern(words)
  shared_counts = @shared_counts(words)
  var best: Match? = none, needed = min_quality
  for position, other in reverse @words {
    // Only a word that both have can be unchanged, which rules out most wordings cheaply.
    is_hopeful = 100 * shared_counts[position] >= needed * max(words.size, other.size)
    if not is_hopeful or other.size > max_words { continue }

    found = pattern.quality_of(other)
    if found < needed { continue }
    best = Match { position, quality: found }
    if found == max_quality { break }
    needed = found + 1
  }

  best
}

// Whether a wording at any of these positions matches well enough. Two that are too long to compare
// are taken to match, unless their lengths rule that out.
pub fn Wordings.may_match_any(self, passage: Passage, positions: [Size]) -> Bool {
  words = words_to_match(passage)
  pattern = @pattern(words)
  positions.any(position => {
    other = @words[position]
    if quality(min(words.size, other.size), max(words.size, other.size)) < min_quality {
      return false
    }

    comparable = pattern else return true
    other.size > max_words or comparable.quality_of(other) >= min_quality
  })
}

// Returns how many of the words each wording has, in any order.
fn Wordings.shared_counts(self, words: [Text]) -> List<Int> {
  var counts = Map<Text, Int>(), totals = List.filled(@words.size, 0)
  for word in words { counts.increment(word) }
  for word, count in counts {
    uses = @vocabulary.get(word) else continue
    for use in uses { totals[use.position] += min(count, use.count) }
  }

  totals
}

const block_size = 64

// Up to 64 of a wording's words. For each word of the vocabulary, `places` has a bit set wherever
// the block has it.
data Block { size: Size, places: List<u64> }

// A wording that's ready to be compared with many others.
data Pattern { size: Size, blocks: List<Block> }

// Returns none if there are too many words.
fn Wordings.pattern(self, words: [Text]) -> Pattern? {
  if words.size > max_words { return none }

  var blocks = List<Block>()
  for chunk in words.chunks(block_size) {
    var places = List.filled(@vocabulary.size, u64(0))
    for at, word in chunk {
      if @vocabulary.position(word) is some(number) { places[number] |= u64(1) << at }
    }

    blocks.push(Block { size: chunk.size, places })
  }

  Pattern { size: words.size, blocks }
}

fn Pattern.quality_of(self, other: [Size]) -> Int {
  longer = max(@size, other.size)
  quality(longer - @distance_to(other), longer)
}

// The fewest words to insert, delete or replace, by Myers's bit-vector algorithm (1999). The usual
// table has a row for each of the pattern's words, and a column for each of the other's. This keeps
// just whether each cell is one more or one less than its neighbor, for a block of rows at once.
fn Pattern.distance_to(self, other: [Size]) -> Int {
  // How each cell in the last row so far differs from the one on its left.
  var steps = List.filled(other.size, 1)
  for block in @blocks {
    last_row = u64(1) << (block.size - 1)
    var more_than_above = ~u64(0), less_than_above = u64(0)
    for column, word in other {
      more_before = u64(steps[column] > 0)
      less_before = u64(steps[column] < 0)
      seeds = block.places[word] | less_before
      same_as_diagonal =
        (((seeds & more_than_above) +% more_than_above) ^ more_than_above) | seeds | less_than_above

      more_than_left = less_than_above | ~(same_as_diagonal | more_than_above)
      less_than_left = more_than_above & same_as_diagonal
      steps[column] = Int((more_than_left & last_row) != 0) - Int((less_than_left & last_row) != 0)

      more_in_row_above = (more_than_left <<% 1) | more_before
      less_in_row_above = (less_than_left <<% 1) | less_before
      more_than_above = less_in_row_above | ~(same_as_diagonal | more_in_row_above)
      less_than_above = more_in_row_above & same_as_diagonal
    }
  }

  @size + steps.sum()
}
