import ./helpers { passage, written }

fn protected(text: Str) -> Text { written(passage(text).with_contacts_protected()) }

test "spaces are tidied as a browser shows them" {
  expect written(passage("\n  Do\t\r\nnot [1:<b>] sign[1:</b>] [2/:<br>] it "))
    == "Do not [1:<b>]sign[1:</b>] [2/:<br>] it"
}

test "contacts become codes" {
  expect protected("Call 999 or see gov.uk/help.") == "Call [c1:999] or see [c2:gov.uk/help]."
}

test "a contact is protected even if tags divide it" {
  expect protected("Call [1:<b>]9[1:</b>]99") == "Call [1:<b>][c1:9][1:</b>][c2:99]"
  expect protected("gov.uk/[1/:<wbr>]help") == "[c1:gov.uk/][1/:<wbr>][c2:help]"
}

test "a line break ends a contact" {
  expect protected("999[1/:<br>]24 hours") == "[c1:999][1/:<br>]24 hours"
}

test "a passage with only contacts has nothing to translate" {
  expect not passage("999, gov.uk").with_contacts_protected().has_letters()
}

test "protecting contacts changes nothing that a reader sees" (parts: List<u8>) {
  alphabet = ["9", "é", " ", ".", "org", "[1:<b>]", "[1:</b>]", "[2/:<br>]", "[3/:<code>12</code>]"]
  source = passage(parts.map(part => alphabet[Int(part) % alphabet.size]).join(""))
  expect source.with_contacts_protected().shown() == source.shown()
}
