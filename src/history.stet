// The translations that a language had before a build, for noticing one that comes back pasted
// under similar wording.
import ./memory { Memory, Pair }
import ./passages { Passage }
import ./similarity { Wordings }

pub type History {
  sources: Set<Passage>,
  wordings: Wordings,                   // Those of `sources`, in the same order.
  positions: Map<Passage, List<Size>>,  // The sources that had a translation of each shape.
}

pub fn History.of(memory: Memory) -> History {
  in_use = memory.accepted.map((source, kept) => Pair { source, target: kept.target })
  var sources = Set<Passage>(), positions = Map<Passage, List<Size>>()
  for pair in in_use + memory.superseded.keys() + memory.cleared.keys() {
    sources.add(pair.source)
    position = sources.position(pair.source) else panic("it has just been added")

    // A returned target's spacing is tidied, but that of one edited in the saved file may not be.
    positions.get_or_insert(Passage.of(pair.target.pieces).shape(), []).push(position)
  }

  wordings = Wordings.of(sources.keys())
  History { sources, wordings, positions }
}

// Whether other wording that matches the source had this translation, whatever its codes contained.
pub fn History.is_repeated_by(self, source: Passage, target: Passage) -> Bool {
  positions = @positions.get(target.shape()) else return false
  own = @sources.position(source)
  @wordings.may_match_any(source, positions.filter(position => position != own))
}
