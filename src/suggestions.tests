import ./helpers { passage, remembering, written }

fn suggested(memory: Memory, source: Str) -> Text? {
  written((try Candidates.of(memory).suggestion_for(passage(source))).target)
}

test "the best match is suggested, however old" {
  memory = remembering([("You may not work here.", "Nicht hier."), ("You may work.", "Ja.")])
  expect suggested(memory, "You may not work.") == "Nicht hier."
  expect suggested(memory, "Advice is free.") is none
}

test "among equals the last wording wins, even after a correction and a save" {
  memory = remembering([
    ("Go to the desk.", "999"),  // This is refused, so its wording hasn't come yet.
    ("Go to the door.", "Zur Tur."),
    ("Go to the desk.", "Zum Schalter."),
    ("Go to the door.", "Zur Tür."),
  ])

  expect suggested(Memory.decode(memory.encode()), "Go to the gate.") == "Zum Schalter."
}

test "a superseded translation, a refused attempt and a confirmed copy aren't suggested" {
  memory = remembering([
    ("Ask for an interpreter.", "Rufen Sie 0800 111 an."),
    ("Refugee Aid London", "Flüchtlingshilfe London"),
    ("Refugee Aid London", "Refugee Aid London"),
    ("You may work.", "Du darfst."),
    ("You may work.", "Sie dürfen."),
  ])

  expect suggested(memory, each("Ask for an adviser.", "Refugee Aid Leeds")) is none
  expect suggested(memory, "You may not work.") == "Sie dürfen."
}
