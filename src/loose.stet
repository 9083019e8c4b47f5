// A loose tag has no partner that it nests with, so what it applies to depends on its place among
// the others. A translation that moved </b> before <b> would turn the rest of the page bold.
import ./passages { Code, Passage, tag_name }

// Returns the codes that have to stay in order. Those are the loose tags, and any kept element that
// may hold the other end of one.
pub fn ordered_codes(passage: Passage) -> List<Code> {
  codes = passage.codes()
  names = Set.of(codes.filter(code => code.role is :loose).map(code => tag_name(code.text)))
  if names.is_empty() { return [] }

  codes.filter(code => {
    code.role is :loose
      or (code.role is :markup and code.text.split('<').any(tag => names.has(tag_name(tag))))
  })
}

// A code, with the innermost loose element that it's in, and how many it's in. As long as their
// tags are in order, that tells which ones they are.
pub data Inside { code: Code, innermost: Code?, count: Size }

pub fn surroundings(passage: Passage) -> List<Inside> {
  extents = passage.extents().filter(extent => extent.start_tag.role is :loose)
  starting = Set.of(extents.map(extent => extent.start_tag))
  ending = Map.of(extents, extent => (extent.end, extent.start_tag))

  var found = List<Inside>(), open = List<Code>()
  for at, piece in passage.pieces {
    :code(code) = piece else continue
    found.push(Inside { code, innermost: open.last(), count: open.size })
    if starting.has(code) { open.push(code) }
    if ending.get(at) is some(ended) and open.find_last_where(each => each == ended) is some(last) {
      _ = open.remove(last)
    }
  }

  found
}
