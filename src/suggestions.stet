// Finds the earlier translation to offer with a passage that has none.
import ./drafts { Template, has_numbers_and_links_of }
import ./memory { Memory }
import ./passages { Passage }
import ./similarity { Wordings }
import ./translations { Translation }

// Earlier wording and its translation.
pub data Suggestion {
  source: Passage,
  target: Passage,
  quality: Int,            // How well that wording matches today's.
  draft: Passage? = none,  // The translation with today's codes, if only those have changed.
}

pub type Candidates {
  // Those that may be suggested, in the order in which their wordings came to the memory.
  translations: List<Translation>,
  wordings: Wordings,
  // For each shape of source, the last translation to have each template, from newest to oldest.
  templates: Map<Passage, Map<Template, Size>>,
}

pub fn Candidates.of(memory: Memory) -> Candidates {
  var usable = memory.accepted.values()
  usable.retain(translation => translation.target != translation.source)

  var templates = Map<Passage, Map<Template, Size>>()
  for position, translation in reverse usable {
    edit alike = templates.get_or_insert(translation.source.shape(), Map())
    _ = alike.get_or_insert(Template.of(translation), position)
  }

  wordings = Wordings.of(usable.map(translation => translation.source))
  Candidates { translations: usable, wordings, templates }
}

pub fn Candidates.suggestion_for(self, passage: Passage) -> Suggestion? {
  claim if result?.draft is some(draft) { has_numbers_and_links_of(draft, passage) }

  closest = try @wordings.closest(passage)

  // Wording of the same shape has the same words, so it matches as well as the closest does.
  if @templates.get(passage.shape()) is some(alike) {
    for template, position in alike {
      draft = template.draft(@translations[position].source, passage) else continue
      return Suggestion { ..@suggestion(position, closest.quality), draft }
    }
  }

  @suggestion(closest.position, closest.quality)
}

fn Candidates.suggestion(self, position: Size, quality: Int) -> Suggestion {
  earlier = @translations[position]
  Suggestion { source: earlier.source, target: earlier.target, quality }
}
