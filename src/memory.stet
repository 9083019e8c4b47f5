// The translation memory of one language. It's looked up by a passage's whole wording, and not by
// its place or by a hash, so a passage that changes finds nothing.
import json { Json }
import ./passages { Passage }
import ./translations { Refusal, Translation }

// A refused attempt is kept so that the report can explain it and the translator can mend it.
pub data Attempt { target: Passage, refusal: Refusal }

pub data Pair { source: Passage, target: Passage }

pub type Memory {
  pub readonly accepted: Map<Passage, Translation> = Map(),
  pub readonly refused: Map<Passage, Attempt> = Map(),
  pub readonly superseded: Set<Pair> = Set(),  // Translations that different ones have replaced.
  // All that pruning has ever cleared. They're kept only to be recognized in a returned file.
  pub readonly cleared: Set<Pair> = Set(),
}
  // A translation is filed under the wording that it translates.
  claim every passage, translation in @accepted { translation.source == passage }
  // Checking a pair again, as loading does, gives the same verdict.
  claim every passage, translation in @accepted { passes(passage, translation.target) }
  claim every passage, attempt in @refused { not passes(passage, attempt.target) }
  // So no refused attempt can take an accepted one's place in the file.
  claim every passage, _ in @refused { not @accepted.has(passage) }
  // A superseded translation is fit to restore, and is never the one in use.
  claim every pair in @superseded {
    passes(pair.source, pair.target) and @accepted.get(pair.source)?.target != pair.target
  }

// Whether the target is fit to stand in for the source.
pub fn passes(source: Passage, target: Passage) -> Bool {
  _ = Translation.checked(source, target) catch _ { return false }
  true
}

pub fn Memory.new() -> Memory { Memory {} }

pub spec fn Memory.covers(self, earlier: Memory) -> Bool {
  every passage, _ in earlier.accepted { @accepted.has(passage) }
}

pub spec fn Memory.restores_nothing(self, earlier: Memory) -> Bool {
  every pair in earlier.superseded { @superseded.has(pair) }
}

// No translation that was in use has given way to one that had been cleared.
pub spec fn Memory.lets_nothing_cleared_replace(self, earlier: Memory) -> Bool {
  every source, was in earlier.accepted {
    @accepted.get(source) is some(now)
      and (now.target == was.target or not earlier.cleared.has(Pair { source, target: now.target }))
  }
}

// It has just the earlier translations of current wording, unchanged, and can recognize the others.
pub spec fn Memory.is_pruned_from(self, earlier: Memory, current: Set<Passage>) -> Bool {
  (every passage in current { @accepted.get(passage) == earlier.accepted.get(passage) })
    and (every passage, _ in @accepted { current.has(passage) })
    and (every source, kept in earlier.accepted {
      current.has(source) or @cleared.has(Pair { source, target: kept.target })
    })
    and (every pair in earlier.cleared { @cleared.has(pair) })
    and @restores_nothing(earlier)
}

// Returns what may be printed in place of the passage.
pub fn Memory.translation_of(self, passage: Passage) -> read Passage? {
  claim (result is not none) == @accepted.has(passage)
  claim if result is some(target) {
    @accepted.get(passage) is some(kept) and kept.source == passage and kept.target == target
  }

  // No link or phone number is lost or altered.
  claim if result is some(target) { is_permutation(passage.codes(), target.codes()) }

  translation = try @accepted.get(passage)
  translation.target
}

// What has become of a translation.
pub type Standing =
  | in_use
  | superseded
  | cleared_and_replaced  // Pruning cleared it, and its passage now has a different one.
  | cleared               // Pruning cleared it, and its passage has none.
  | never_accepted

pub fn Memory.standing(self, pair: Pair) -> Standing {
  claim (result is not :never_accepted) == @has_had(pair.source, pair.target)

  in_use = @translation_of(pair.source)
  if in_use == pair.target { return :in_use }
  if @superseded.has(pair) { return :superseded }
  if not @cleared.has(pair) { return :never_accepted }
  if in_use is none { :cleared } else { :cleared_and_replaced }
}

pub spec fn Memory.has_had(self, source: Passage, target: Passage) -> Bool {
  pair = Pair { source, target }
  @accepted.get(source)?.target == target or @superseded.has(pair) or @cleared.has(pair)
}

pub fn Memory.translations_in_use(self) -> List<Pair> {
  @accepted.map((source, kept) => Pair { source, target: kept.target })
}

// Those that are superseded or were ever cleared, even if they've come back into use.
pub fn Memory.past_translations(self) -> List<Pair> { @superseded.keys() + @cleared.keys() }

// Puts the translation in use, even if it was superseded, or else says why not.
pub fn Memory.offer(edit self, source: Passage, target: Passage) -> Refusal? {
  claim if result is none {
    @accepted.get(source) is some(kept) and kept.target == target
  }

  claim passes(source, target) == (result is none)
  claim if target == source and source.is_nested() and source.has_letters() { result is none }
  claim if result is not none { identical(@accepted, old @accepted) }
  claim identical(@cleared, old @cleared)
  claim every other: Passage {
    if other != source { @accepted.get(other) == (old @accepted).get(other) }
  }

  // The translation that's replaced becomes superseded, and all the others stay so.
  claim every pair: Pair {
    @superseded.has(pair)
      == (((old @superseded).has(pair) or (old @accepted).get(pair.source)?.target == pair.target)
        and @accepted.get(pair.source)?.target != pair.target)
  }

  translation = Translation.checked(source, target) catch refusal {
    if not @accepted.has(source) { @refused[source] = Attempt { target, refusal } }
    return refusal
  }

  if @accepted.get(source) is some(earlier) {
    @superseded.add(Pair { source, target: earlier.target })
  }

  _ = @superseded.swap_remove(Pair { source, target })
  @accepted[source] = translation
  _ = @refused.swap_remove(source)
  none
}

// Clears the translations of wording that isn't current, and returns how many there were. What's
// superseded stays so, or an old file could undo a correction once its wording came back.
pub fn Memory.prune(edit self, current: Set<Passage>) -> Size {
  claim @is_pruned_from(old self, current)
  claim result == (old @accepted).count((source, _) => not current.has(source))

  count = @accepted.count((source, _) => not current.has(source))
  for source, kept in @accepted {
    if not current.has(source) { @cleared.add(Pair { source, target: kept.target }) }
  }

  @accepted.retain((source, _) => current.has(source))
  @refused.retain((source, _) => current.has(source))
  count
}

// `cleared` is left out of the file until something has been.
data Saved { passages: List<Pair>, superseded: List<Pair> = [], cleared: List<Pair>? = none }

Saved is Json { is_saved = true }

pub fn Memory.encode(self) -> Text { json.pretty(json.encode(@saved())) + "\n" }

pub fn Memory.decode(saved: [u8]) -> Memory { Memory.of(json.decode_saved<Saved>(saved)) }

// What's saved is never refused as damaged, and no translation is lost, changed or gained.
pub proof fn loading_undoes_saving(memory: Memory, passage: Passage) {
  claim not (Memory.decode(memory.encode()) fails _)
  claim if Memory.decode(memory.encode()) returns loaded {
    loaded.translation_of(passage) == memory.translation_of(passage)
  }

  claim if Memory.decode(memory.encode()) returns loaded { loaded.restores_nothing(memory) }
  claim if Memory.decode(memory.encode()) returns loaded {
    every pair in memory.cleared { loaded.cleared.has(pair) }
  }

  saved = memory.saved()
  prove json.is_lossless<Saved>()
  prove json.means_as_saved(json.encode(saved), saved)
  prove json.means_as_saved(json.pretty(json.encode(saved)), saved)
  prove json.means_as_saved(memory.encode(), saved)
  prove json.unmarked(memory.encode()) == memory.encode().bytes
  prove json.decode_saved<Saved>(memory.encode()) succeeds
  prove json.decode_saved<Saved>(memory.encode()) == saved
}

fn Memory.saved(self) -> Saved {
  Saved {
    passages: @pairs(),
    superseded: @superseded.keys(),
    cleared: if @cleared.is_empty() { none } else { @cleared.keys() },
  }
}

fn Memory.pairs(self) -> List<Pair> {
  claim are_pairs_of(result, self)

  refused = @refused.map((source, attempt) => Pair { source, target: attempt.target })
  @translations_in_use() + refused
}

// The file doesn't say which pairs were accepted. Each is checked again, in case it was edited.
fn Memory.of(saved: Saved) -> Memory {
  claim every source, kept in result.accepted {
    any pair in saved.passages { pair.source == source and pair.target == kept.target }
  }

  claim every pair in saved.passages {
    if passes(pair.source, pair.target) { result.accepted.has(pair.source) }
  }

  claim every pair in saved.superseded {
    if passes(pair.source, pair.target) {
      result.superseded.has(pair) or result.accepted.get(pair.source)?.target == pair.target
    }
  }

  claim every pair in saved.cleared else [] { result.cleared.has(pair) }

  var memory = Memory { cleared: Set.of(saved.cleared else []) }
  for pair in saved.passages { _ = memory.offer(pair.source, pair.target) }

  for pair in saved.superseded {
    is_in_use = memory.translation_of(pair.source) == pair.target
    if passes(pair.source, pair.target) and not is_in_use { memory.superseded.add(pair) }
  }

  memory
}

// The pairs that pass the check are just the memory's translations.
spec fn are_pairs_of(pairs: [Pair], memory: Memory) -> Bool {
  (every source, kept in memory.accepted {
    any pair in pairs { pair.source == source and pair.target == kept.target }
  })
    and every pair in pairs {
      not passes(pair.source, pair.target)
        or memory.accepted.get(pair.source)?.target == pair.target
    }
}
