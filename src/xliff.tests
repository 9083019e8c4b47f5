import ./helpers { passage, written }
import ./passages { Passage }

fn section(unit: Unit) -> Section {
  Section { page: "a.html", source_language: "en", target_language: "ar", units: [unit] }
}

fn document(unit: Str) -> Text {
  `<xliff xmlns="urn:oasis:names:tc:xliff:document:1.2"><file><body><group><trans-unit id="u">`
    + unit
    + "</trans-unit></group></body></file></xliff>"
}

fn target_in(unit: Str) -> Text {
  written(Passage.of(Xliff.parse(document(unit))[0].units[0].target))
}

test "codes are written as XLIFF's own" {
  source = passage("[1:<a href=x>][c1:999][1:</a>] & more").pieces
  expect Xliff.write([section(Unit { id: "u", source, notes: ["A note"] })]) == """
    <?xml version="1.0" encoding="UTF-8"?>
    <xliff version="1.2" xmlns="urn:oasis:names:tc:xliff:document:1.2">
      <file original="a.html" source-language="en" target-language="ar" datatype="html">
        <body>
          <trans-unit id="u" xml:space="preserve">
            <source><bpt id="1">&lt;a href=x&gt;</bpt><ph id="c1">999</ph><ept id="1">&lt;/a&gt;</ept> &amp; more</source>
            <target></target>
            <note>A note</note>
          </trans-unit>
        </body>
      </file>
    </xliff>

    """
}

test "what's written reads back the same" (chars: List<Char>) {
  var words = "a\u{1}\r\u{ffff}"
  for c in chars { words.push_char(c) }
  pieces =
    Passage.of([:words(words)] + passage("[1/:<br>][2:<b>][c1: 12][2:</b>][t3:</i>]").pieces).pieces
  sections = [section(Unit { id: "u", source: pieces, target: pieces, state: "final" })]
  expect Xliff.parse(Xliff.write(sections)) == sections
}

test "an editor's marks and suggestions are ignored" {
  expect target_in(
    `<source>a</source><alt-trans><target>old</target></alt-trans>`
      + `<target><mrk mtype="seg">b <ph id="c1" ctype="x">999</ph></mrk> c</target>`
  ) == "b [c1:999] c"

  expect target_in("<source>a</source><alt-trans><target>old</target></alt-trans>") == ""
}

test "a unit inside a suggestion is ignored" {
  inner = `<trans-unit id="inner"><source>a</source><target state="final">b</target></trans-unit>`
  sections = Xliff.parse(document("<source>a</source><alt-trans>{inner}</alt-trans>"))
  expect sections[0].units.map(unit => unit.id) == ["u"]
}

test "HTML that's typed into a target is an unknown code" {
  expect target_in("<source>a</source><target>b <b>c</b></target>") == "b [/:<b>]"
}

test "a file that isn't sound XLIFF is refused whole" {
  broken = each(
    "",
    "<html/>",
    `<xliff xmlns="urn:oasis:names:tc:xliff:document:1.2"/>`,
    document("<source>a</source>").first_bytes(100),
    document("<source>a</source><target>b</target><target>c</target>"),
    `<!DOCTYPE x [<!ENTITY a "b">]>` + document("<source>&a;</source>"),
  )

  expect Xliff.parse(broken) fails glue.LibraryError { .. }
}
