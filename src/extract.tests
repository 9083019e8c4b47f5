import server/scenarios { CommandResult, run_command, write_file }
import ./main { with_project }
import ./scenes { text_of, translate_and_revise }

test "extract writes a file for each language, and remembers the languages" with scenarios {
  with_project(() => {
    printed = "de: 3 passages to translate in outgoing/de.xlf\n"
      + "pt-br: 3 passages to translate in outgoing/pt-br.xlf\n"

    expect run_command("extract de pt-BR DE") == CommandResult { stdout: printed }
    expect text_of("outgoing/de.xlf")
      .contains(`<source>Call <ph id="c1">0808 801 0503</ph>.</source>`)
    expect run_command("extract") == CommandResult { stdout: printed }
  })
}

test "only what people read in the leaflets goes out, and each passage only once" with scenarios {
  with_project(() => {
    write_file(
      "pages/help.html",
      `<title>Help</title><script>say("Hello there.")</script><h1>Help</h1>`
        + `<p>Ask Dr. Khan. It is free.</p><p><img src="map.png" alt="A map"></p>`
        + "<p>0808 801 0503</p>",
    )

    write_file("pages/more/card.htm", "<p><b>It is\n  free.</b></p><p>Bring your card.</p>")
    write_file("pages/.draft.html", "<p>Not yet.</p>")
    write_file("pages/notes.txt", "For staff.")
    expect run_command("extract de pt-BR DE") == CommandResult {
      stdout: "de: 5 passages to translate in outgoing/de.xlf\n"
        + "pt-br: 5 passages to translate in outgoing/pt-br.xlf\n",
    }
  })
}

test "changed sentences go out with their earlier translations, which aren't taken back in"
    with scenarios {
  with_project(() => {
    translate_and_revise()
    expect run_command("extract de fr") == CommandResult {
      stdout: "de: 4 passages to translate in outgoing/de.xlf (2 suggested, 1 drafted)\n"
        + "fr: 4 passages to translate in outgoing/fr.xlf\n",
    }

    sent = text_of("outgoing/de.xlf").lines().map(line => copy line.trim()).join("\n")
    expect sent.contains("""
      <source>You may not work.</source>
      <target></target>
      <alt-trans match-quality="75">
      <source>You may work.</source>
      <target>Sie dürfen arbeiten.</target>
      </alt-trans>
      """)

    expect sent.contains("""
      <target state="needs-review-translation">Rufen Sie <ph id="c1">112</ph> an.</target>
      <alt-trans match-quality="99">
      <source>Call <ph id="c1">999</ph>.</source>
      <target>Rufen Sie <ph id="c1">999</ph> an.</target>
      """)

    expect run_command("build outgoing/de.xlf") == CommandResult {
      stdout: "outgoing/de.xlf: 0 accepted, 0 refused, 4 unfinished\n"
        + "de: 0 of 1 page ready\nfr: 0 of 1 page ready\n",
    }
  })
}

fn saved_passage(words: Str) -> Text { `{"pieces": [{"words": "` + words + `"}]}` }

fn saved_pair(source: Str, target: Str) -> Text {
  `{"source": ` + saved_passage(source) + `, "target": ` + saved_passage(target) + "}"
}

test "a translations file from before there were suggestions gives them at once" with scenarios {
  with_project(() => {
    pairs = [
      saved_pair("Keep all your old letters.", "Bewahren Sie alle alten Briefe auf."),
      saved_pair(
        "The office is open on Monday mornings.",
        "Das Büro ist montags vormittags geöffnet.",
      ),
      saved_pair("Get help", "Hilfe holen"),
      saved_pair("Refugee Aid London", "Refugee Aid London"),
      saved_pair("Ask for an interpreter.", "Rufen Sie 0800 111 an."),
    ]

    write_file("translations/de.json", `{"passages": [` + pairs.join(", ") + "]}")
    write_file(
      "pages/help.html",
      """
        <p>Keep all your new forms.</p>
        <p>The office is shut on Friday evenings.</p>
        <p>Get <b>HELP</b>!</p>
        <p>Refugee Aid Leeds</p>
        <p>Ask for an adviser.</p>
        """,
    )

    expect run_command("extract") == CommandResult {
      stdout: "de: 5 passages to translate in outgoing/de.xlf (2 suggested, 0 drafted)\n",
    }

    sent = text_of("outgoing/de.xlf")
    expect sent.contains("<target>Bewahren Sie alle alten Briefe auf.</target>")
    expect sent.contains("<target>Hilfe holen</target>")
  })
}

test "a sentence with stray or misnested tags goes out whole" with scenarios {
  with_project(() => {
    write_file(
      "pages/help.html",
      "<p><b><i>You must</b></i> bring your card.</p><p>Do not</span> go alone. Ask us</br> for help.</p>",
    )

    expect run_command("extract de").stdout == "de: 3 passages to translate in outgoing/de.xlf\n"
  })
}

test "a sentence inside a link is its own passage only if it shows the link's number"
    with scenarios {
  with_project(() => {
    write_file(
      "pages/help.html",
      `<p><a href="tel:3919">Call 39 19 now</a></p><p>Call 39 19 now</p>`
        + `<p><a href="tel:999">Our 24 hour line</a></p><p>Our 24 hour line</p>`,
    )

    expect run_command("extract de").stdout == "de: 3 passages to translate in outgoing/de.xlf\n"
  })
}

test "an edited outgoing file is named after its contents" with scenarios {
  with_project(() => {
    write_file("outgoing/de.xlf", "Hilfe\n")
    expect run_command("extract de") == CommandResult {
      stdout: "de: the outgoing file had been edited, and is now outgoing/de.edited-17a7fee0f9d8.xlf\n"
        + "de: 3 passages to translate in outgoing/de.xlf\n",
    }
  })
}

fn expect_set_aside(edited: Str) {
  write_file("outgoing/de.xlf", edited)
  name = run_command("extract").stdout.lines()[0].cut_last(' ').1 else ""
  expect text_of("{name}") == edited
  expect text_of("outgoing/de.xlf") != edited
}

test "extract doesn't overwrite what someone typed into the outgoing file" with scenarios {
  with_project(() => {
    _ = run_command("extract de")
    typed = each("<target>Hilfe", "<target>&")
    expect_set_aside(text_of("outgoing/de.xlf").replace_first("<target>", typed))
  })
}

test "extract doesn't overwrite a translation that was typed over its source" with scenarios {
  with_project(() => {
    _ = run_command("extract de")
    expect_set_aside(text_of("outgoing/de.xlf").replace("<source>Help", "<source>Hilfe"))
  })
}

test "any edit to the outgoing file is kept" (place: u16, is_deletion: Bool) with scenarios {
  with_project(() => {
    _ = run_command("extract de")
    sent = text_of("outgoing/de.xlf")
    at = Int(place) % sent.size
    expect_set_aside(
      if is_deletion { sent[..at] + sent[at + 1..] } else { "{sent[..at]}x{sent[at..]}" }
    )
  })
}
