// The translation memory of one language. It's looked up by a passage's whole wording, and not by
// its place or by a hash, so a passage that changes finds nothing.
import json { Json }
import ./passages { Passage }
import ./translations { Refusal, Translation }

// A refused attempt is kept so that the report can explain it and the translator can mend it.
pub data Attempt { target: Passage, refusal: Refusal }

pub type Memory {
  pub readonly accepted: Map<Passage, Translation> = Map(),
  pub readonly refused: Map<Passage, Attempt> = Map(),
}
  // A translation is filed under the wording that it translates.
  claim every passage, translation in @accepted { translation.source == passage }

pub fn Memory.new() -> Memory { Memory {} }

// Returns what may be printed in place of the passage.
pub fn Memory.translation_of(self, passage: Passage) -> read Passage? {
  claim (result is not none) == @accepted.has(passage)
  claim if result is some(target) {
    @accepted.get(passage) is some(kept) and kept.source == passage and kept.target == target
  }

  // No link or phone number is lost or altered.
  claim if result is some(target) { is_permutation(passage.codes(), target.codes()) }

  translation = try @accepted.get(passage)
  translation.target
}

// Keeps the translation, in place of any earlier one, or else says why not.
pub fn Memory.offer(edit self, source: Passage, target: Passage) -> Refusal? {
  claim if result is none {
    @accepted.get(source) is some(kept) and kept.target == target
  }

  claim if target == source and source.is_nested() and source.has_letters() { result is none }
  claim if result is not none { identical(@accepted, old @accepted) }
  claim every other: Passage {
    if other != source { @accepted.get(other) == (old @accepted).get(other) }
  }

  translation = Translation.checked(source, target) catch refusal {
    if not @accepted.has(source) { @refused[source] = Attempt { target, refusal } }
    return refusal
  }

  @accepted[source] = translation
  _ = @refused.swap_remove(source)
  none
}

data SavedPair { source: Passage, target: Passage }
data Saved { passages: List<SavedPair> }

Saved is Json { is_saved = true }

pub fn Memory.encode(self) -> Text {
  accepted = @accepted.map((source, kept) => SavedPair { source, target: kept.target })
  refused = @refused.map((source, attempt) => SavedPair { source, target: attempt.target })
  json.pretty(json.encode(Saved { passages: accepted + refused })) + "\n"
}

// The file doesn't say which pairs were accepted. Each is checked again, in case it was edited.
pub fn Memory.decode(saved: [u8]) -> Memory {
  var memory = Memory.new()
  for pair in json.decode_saved<Saved>(saved).passages {
    _ = memory.offer(pair.source, pair.target)
  }

  memory
}
