import ./helpers { passage, remembering, written }

fn suggested(memory: Memory, source: Str) -> Text? {
  written((try Candidates.of(memory).suggestion_for(passage(source))).target)
}

test "the best match is suggested, however old" {
  memory = remembering([("You may not work here.", "Nicht hier."), ("You may work.", "Ja.")])
  expect suggested(memory, "You may not work.") == "Nicht hier."
  expect suggested(memory, "Advice is free.") is none
}

test "among equals the last wording wins, even after a correction and a save" {
  memory = remembering([
    ("Go to the desk.", "999"),  // This is refused, so its wording hasn't come yet.
    ("Go to the door.", "Zur Tur."),
    ("Go to the desk.", "Zum Schalter."),
    ("Go to the door.", "Zur Tür."),
  ])

  expect suggested(Memory.decode(memory.encode()), "Go to the gate.") == "Zum Schalter."
}

test "a superseded translation, a refused attempt and a confirmed copy aren't suggested" {
  memory = remembering([
    ("Ask for an interpreter.", "Rufen Sie 0800 111 an."),
    ("Refugee Aid London", "Flüchtlingshilfe London"),
    ("Refugee Aid London", "Refugee Aid London"),
    ("You may work.", "Du darfst."),
    ("You may work.", "Sie dürfen."),
  ])

  expect suggested(memory, each("Ask for an adviser.", "Refugee Aid Leeds")) is none
  expect suggested(memory, "You may not work.") == "Sie dürfen."
}

fn drafted(memory: Memory, source: Str) -> Text? {
  written(try Candidates.of(memory).suggestion_for(passage(source))?.draft)
}

test "a draft has today's codes wherever the translator put the earlier ones" {
  memory = remembering([("Call [c1:999], not [c2:111].", "Nicht [c2:111], sondern [c1:999].")])
  (first, second) = each(
    ("[c1:112]", "[c2:111]"),
    ("[c1:111]", "[c2:999]"),
    ("[c1:112]", "[c2:112]"),
    ("[1/:<i translate=no>15</i>]", "[c1:999]"),
  )

  expect drafted(memory, "Call {first}, not {second}.") == "Nicht {second}, sondern {first}."
}

test "a draft has today's link" {
  memory = remembering([("Go [1:<a href=a>]here[1:</a>].", "[1:<a href=a>]Hier[1:</a>] lang.")])
  expect drafted(memory, "Go [1:<a href=b>]here[1:</a>].") == "[1:<a href=b>]Hier[1:</a>] lang."
}

test "any change outside the codes gives a suggestion, but no draft" {
  memory =
    remembering([("Call [1:<b>]us[1:</b>] on [c1:999].", "Ruf [1:<b>]uns[1:</b>]: [c1:999].")])
  source = each(
    "Call [1:<b>]us[1:</b>] on [c1:112]!",
    "call [1:<b>]us[1:</b>] on [c1:112].",
    "Call [1:<b>]us on[1:</b>] [c1:112].",
    "Call [1/:<br>]us[2/:<br>] on [c1:112].",
    "Call us on [c1:112].",
  )

  expect suggested(memory, source) is not none and drafted(memory, source) is none
}

test "among equals, the last that gives a draft wins" {
  memory = remembering([
    ("Try [c1:101].", "Probier [c1:101]."),
    ("Try [c1:111].", "Versuch [c1:111]."),
    ("Try [c1:999].", "Notruf-[c1:999]."),
    ("Try [c1:999]!", "Los, [c1:999]!"),
  ])

  expect drafted(memory, "Try [c1:112].") == "Notruf-[c1:112]."

  // "Notruf-a@b.org" would be refused, as another address.
  expect drafted(memory, "Try [c1:a@b.org].") == "Versuch [c1:a@b.org]."
  expect suggested(memory, "Try [c1:a@b.org].") == "Versuch [c1:111]."
}

test "a draft never keeps an earlier number that the translator typed out" {
  source = "Call [1:<a href=tel:15>][c1:15][1:</a>]."
  memory =
    remembering([(source, "Ruf die {each("15", "١٥")} an: [1:<a href=tel:15>][c1:15][1:</a>].")])
  expect drafted(memory, source.replace("15", "17")) is none
  expect suggested(memory, source.replace("15", "17")) is not none
  expect drafted(memory, source.replace("tel:", "sms:")) is not none
}

test "a draft never keeps a typed number that translate=no protected" {
  number = "[1/:<i translate=no>15</i>]"
  memory = remembering([("Call {number}.", "Ruf die 15 an: {number}.")])
  expect drafted(memory, "Call {number.replace("15", "17")}.") is none
  expect drafted(memory, "Call [c1:15].") == "Ruf die 15 an: [c1:15]."
}

test "a draft keeps a figure that today's wording has too" {
  memory = remembering([("Call [c1:15] after 15 days.", "Ruf [c1:15] nach 15 Tagen an.")])
  expect drafted(memory, "Call [c1:17] after 15 days.") == "Ruf [c1:17] nach 15 Tagen an."
}
