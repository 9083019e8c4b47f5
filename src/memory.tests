import ./helpers { code, passage, remembering }

fn remembering_call() -> Memory {
  var memory = Memory.new()
  expect memory.offer(passage("Call [c1:999] now."), passage("Ruf [c1:999] an.")) is none
  memory
}

test "a translation is reused only for the same wording" {
  memory = remembering_call()
  expect memory.translation_of(passage("Call\n  [c1:999] now.")) == passage("Ruf [c1:999] an.")

  changed = each("Call [c1:999] now!", "call [c1:999] now.", "Call [c1:112] now.", "Call [c1:999]")
  expect memory.translation_of(passage(changed)) is none
}

test "a correction replaces a translation, but a refused one doesn't" {
  var memory = remembering_call()
  source = passage("Call [c1:999] now.")
  expect memory.offer(source, passage("Ruf jetzt [c1:999] an.")) is none
  expect memory.offer(source, passage("Ruf an.")) == :missing(code("c1:999"))
  expect memory.translation_of(source) == passage("Ruf jetzt [c1:999] an.")
  expect memory.refused.is_empty()
}

test "a refusal is saved, and is forgotten once it's mended" {
  var memory = remembering_call()
  source = passage("Or [c1:111].")
  _ = memory.offer(source, passage("Oder."))
  memory = Memory.decode(memory.encode())
  expect memory.accepted == remembering_call().accepted
  expect memory.refused.get(source)?.target == passage("Oder.")

  expect memory.offer(source, passage("Oder [c1:111].")) is none
  expect memory.refused.is_empty()
}

test "editing the saved file doesn't get a wrong number past the check" {
  edited = remembering_call().encode().replace(" an.", " oder 112 an.")
  expect Memory.decode(edited).accepted.is_empty()
}

test "a superseded translation stays so when its correction is spoiled in the saved file" {
  var memory = remembering_call()
  source = passage("Call [c1:999] now.")
  _ = memory.offer(source, passage("Ruf jetzt [c1:999] an."))
  loaded = Memory.decode(memory.encode().replace("jetzt", "112 oder"))
  expect loaded.translation_of(source) is none
  expect loaded.superseded.keys() == [Pair { source, target: passage("Ruf [c1:999] an.") }]
}

test "a file that has no list of superseded translations opens" {
  saved = `{"passages": [{"source": {"pieces": [{"words": "Help"}]},`
    + ` "target": {"pieces": [{"words": "Hilfe"}]}}]}`

  expect Memory.decode(saved).translation_of(passage("Help")) == passage("Hilfe")
}

test "a damaged file isn't taken for an empty one" {
  expect Memory.decode(each("", "\{}", `{"passages": [`)) fails json.Error { .. }
}

test "pruning clears what isn't current, and counts only translations that were in use" {
  var memory = remembering([
    ("Go.", "Lauf."),
    ("Go.", "Geh."),
    ("Stop.", "Halt."),
    ("Aid", "Aid"),
    ("Wait.", "Warte."),
    ("Call [c1:999].", "Ruf an."),
    ("Call [c1:112].", "Ruf an."),
  ])

  current = Set.of([passage("Wait."), passage("Stop."), passage("Call [c1:112].")])
  expect memory.prune(current) == 2
  memory = Memory.decode(memory.encode())
  expect memory.prune(current) == 0

  expect memory.accepted.keys() == [passage("Stop."), passage("Wait.")]
  expect memory.refused.keys() == [passage("Call [c1:112].")]
  expect memory.superseded.map(pair => pair.target) == [passage("Lauf.")]
  expect memory.cleared.map(pair => pair.target) == [passage("Geh."), passage("Aid")]
}

test "a file has no list of cleared translations until there are some" {
  expect not remembering_call().encode().contains("cleared")
}
