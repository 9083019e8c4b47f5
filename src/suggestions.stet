// Finds the earlier translation to offer with a passage that has none.
import ./memory { Memory, Pair }
import ./passages { Passage }
import ./similarity { Wordings }

// Earlier wording and its translation. `quality` is how well that wording matches today's.
pub data Suggestion { source: Passage, target: Passage, quality: Int }

// The translations that may be suggested, in the order in which their wordings came to the memory.
pub type Candidates { pairs: List<Pair>, wordings: Wordings }

pub fn Candidates.of(memory: Memory) -> Candidates {
  pairs = memory.accepted
    .map((source, kept) => Pair { source, target: kept.target })
    .filter(pair => pair.target != pair.source)

  wordings = Wordings.of(pairs.map(pair => pair.source))
  Candidates { pairs, wordings }
}

pub fn Candidates.suggestion_for(self, passage: Passage) -> Suggestion? {
  closest = try @wordings.closest(passage)
  earlier = @pairs[closest.position]
  Suggestion { source: earlier.source, target: earlier.target, quality: closest.quality }
}
