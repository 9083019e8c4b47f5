// What a build takes from returned files.
import server/scenarios {
  CommandResult, check_all_or_nothing, check_concurrent, run_command, write_file,
}
import ./main { with_project }
import ./scenes { german_call, german_free, take_in_correction, text_of, translate_and_revise }
import ./volunteer { KnownUnit, return_units, translate, write_returned }

const help_and_call = "<h1>Help</h1><p>Call 999 now.</p>"
const help = KnownUnit { id: "327a5c040b79d017e224f337", source: "Help" }
const call = KnownUnit { id: "d3bcd7a4c68f1bb6e826ac77", source: `Call <ph id="c1">999</ph> now.` }

fn start_german(page: Str) {
  write_file("pages/help.html", page)
  write_file("translations/de.json", `{"passages": []}`)
}

test "a copy of the source is unfinished until it's confirmed" with scenarios {
  with_project(() => {
    start_german(help_and_call)
    for (name, state) in [("copied.xlf", ""), ("confirmed.xlf", "signed-off")] {
      write_returned(name, [help, call].map(unit => unit.with_target(unit.source, state)))
    }

    expect run_command("build copied.xlf confirmed.xlf") == CommandResult {
      stdout: "copied.xlf: 0 accepted, 0 refused, 2 unfinished\n"
        + "confirmed.xlf: 2 accepted, 0 refused, 0 unfinished\nde: 1 of 1 page ready\n",
    }
  })
}

test "an editor's guess from older wording isn't a translation" with scenarios {
  with_project(() => {
    translate("back.xlf", ["Keine Hilfe"])
    write_file(
      "back.xlf",
      text_of("back.xlf").replace("<target", `<target state-qualifier="fuzzy-match"`),
    )
    expect run_command("build back.xlf").stdout.contains("0 accepted, 0 refused, 3 unfinished")
  })
}

test "a passage with a wrong phone number is refused, and the rest are kept" with scenarios {
  with_project(() => {
    translate("back.xlf", ["Hilfe", "", german_call.replace("0503", "0530")])
    result = run_command("build back.xlf")
    expect result.exit_code == 1 and result.stdout.contains("1 accepted, 1 refused, 1 unfinished")
    expect not text_of("site/de/help.html").contains("0530")
    expect text_of("reports/de.txt").contains("because 0808 801 0503 is missing or was changed")
  })
}

test "a short emergency number in its link has to come back exactly" with scenarios {
  with_project(() => {
    write_file("pages/help.html", `<p>In an emergency call <a href="tel:15">15</a>.</p>`)
    german = `Im Notfall <bpt id="1">&lt;a href="tel:15"&gt;</bpt>NUMBER`
      + `<ept id="1">&lt;/a&gt;</ept> anrufen.`

    translate("wrong.xlf", [german.replace("NUMBER", each("51", `<ph id="c1">51</ph>`))])
    result = run_command("build wrong.xlf")
    expect result.stdout
      == "wrong.xlf: 0 accepted, 1 refused, 0 unfinished\nde: 0 of 1 page ready\n"
    expect result.exit_code == 1 and result.stderr.contains("because 15 is missing or was changed")

    translate("right.xlf", [german.replace("NUMBER", `<ph id="c1">15</ph>`)])
    expect run_command("build right.xlf") == CommandResult {
      stdout: "right.xlf: 1 accepted, 0 refused, 0 unfinished\nde: 1 of 1 page ready\n",
    }
  })
}

test "an outdated unit is refused, even if its source is brought up to date" with scenarios {
  with_project(() => {
    start_german("<p>You may not work.</p>")
    for (name, source) in [("old.xlf", "You may work."), ("edited.xlf", "You may not work.")] {
      unit = KnownUnit { id: "80a69d2e27d4bcb5694dd516", source }
      write_returned(name, [unit.with_target("Sie dürfen arbeiten.")])
    }

    expect run_command("build old.xlf edited.xlf") == CommandResult {
      exit_code: 1,
      stdout: "old.xlf: 0 accepted, 1 refused, 0 unfinished\n"
        + "edited.xlf: 0 accepted, 1 refused, 0 unfinished\nde: 0 of 1 page ready\n",
      stderr: "leaflets: old.xlf: refused “You may work.”, because no leaflet says this any more\n"
        + "leaflets: edited.xlf: refused “You may not work.”, because its source or its id was edited\n",
    }
  })
}

test "misnested tags have to come back in their order" with scenarios {
  with_project(() => {
    start_german("<p><b><i>You must</b></i> sign.</p>")
    (b, i) = (`<ph id="t1">&lt;b&gt;</ph>`, `<ph id="t2">&lt;i&gt;</ph>`)
    (end_b, end_i) = (`<ph id="t3">&lt;/b&gt;</ph>`, `<ph id="t4">&lt;/i&gt;</ph>`)
    unit = KnownUnit {
      id: "a7df867c515c0c5be6d475bf",
      source: "{b}{i}You must{end_b}{end_i} sign.",
    }

    write_returned("swapped.xlf", [
      unit.with_target("Sie {end_b}{i}müssen{b}{end_i} unterschreiben."),
    ])
    write_returned("right.xlf", [
      unit.with_target("Sie {b}{i}müssen{end_b}{end_i} unterschreiben."),
    ])

    result = run_command("build swapped.xlf right.xlf")
    expect result.exit_code == 1 and result.stderr.contains("because </b> was moved")
    expect result.stdout
      == "swapped.xlf: 0 accepted, 1 refused, 0 unfinished\n"
        + "right.xlf: 1 accepted, 0 refused, 0 unfinished\nde: 1 of 1 page ready\n"
  })
}

test "a file's language may be in any case, but may not add a region" with scenarios {
  with_project(() => {
    start_german(help_and_call)
    units = [
      help.with_target("Hilfe"),
      call.with_target(`Rufen Sie jetzt <ph id="c1">999</ph> an.`),
    ]
    write_returned("region.xlf", units, "de-DE")
    write_returned("good.xlf", units, "DE")
    write_file("cut.xlf", text_of("good.xlf").cut_text("-unit>").0)

    result = run_command("build gone.xlf cut.xlf region.xlf good.xlf")
    expect result.exit_code == 1 and result.stderr.contains("region.xlf: its target-language")
    expect result.stdout == "good.xlf: 2 accepted, 0 refused, 0 unfinished\nde: 1 of 1 page ready\n"
  })
}

test "a file that can't be used doesn't hold up the others" with scenarios {
  with_project(() => {
    translate("back.xlf", ["Hilfe"])
    write_file("cut.xlf", text_of("back.xlf").first_bytes(400))
    write_file("other.xlf", text_of("back.xlf").replace(`"de"`, `"fr"`))
    result = run_command("build gone.xlf cut.xlf other.xlf back.xlf")
    expect result.exit_code == 1 and result.stdout.starts_with("back.xlf: 1 accepted")
    expect result.stderr.lines().map(line => copy line.split(':').get(1) else "")
      == [" gone.xlf", " cut.xlf", " other.xlf"]
  })
}

test "an older file doesn't undo a correction" with scenarios {
  with_project(() => {
    take_in_correction()
    expect run_command("build de-fixed.xlf de.xlf") == CommandResult {
      stdout: "de-fixed.xlf: 1 accepted, 0 refused, 0 unfinished\n"
        + "de.xlf: 0 accepted, 0 refused, 0 unfinished, 1 superseded\nde: 1 of 1 page ready\n",
    }

    expect text_of("site/de/help.html").contains("Formular nicht.")
  })
}

test "--restore brings back a superseded translation, and supersedes the one in use"
    with scenarios {
  with_project(() => {
    take_in_correction()
    expect run_command("build --restore de.xlf") == CommandResult {
      stdout: "de.xlf: 1 accepted, 0 refused, 0 unfinished\nde: 1 of 1 page ready\n",
    }

    expect run_command("build de-fixed.xlf").stdout.contains("0 unfinished, 1 superseded\n")
    expect text_of("site/de/help.html").contains("Formular.")
  })
}

type Version = first | second | third | same_as_source
data Return { version: Version, ends_build: Bool }
type Returns = List<Return> where it.size <= 8

fn Version.wording(self) -> Text {
  if self is :same_as_source { "Help" } else { @name }
}

test "in any order of files and builds, the page has the wording that was last new" (
  returns: Returns,
) with scenarios {
  with_project(() => {
    write_file("pages/help.html", "<p>Help</p>")
    translate("blank.xlf", ["WORDING"])
    blank = text_of("blank.xlf").replace("<target", "<target state='final'")
    var seen = List<Version>(), command = "build"
    for at, next in returns {
      write_file("{at}.xlf", blank.replace("WORDING", next.version.wording()))
      command.add(" {at}.xlf")
      seen.push_unique(next.version)
      if not next.ends_build and at < returns.size - 1 { continue }

      expect run_command(replace(edit command, "build")).exit_code == 0
      expect text_of("site/de/help.html").ends_with("<p>{seen[seen.size - 1].wording()}</p>")
    }
  })
}

test "pasted suggestions reach the page only once they're changed or confirmed" with scenarios {
  with_project(() => {
    translate_and_revise()
    _ = run_command("extract")
    passport = "Bringen Sie Ihren Pass mit."
    return_units("pasted.xlf", [
      (0, "<target>Sie dürfen arbeiten.</target>"),
      (1, `<target>Rufen Sie <ph id="c1">112</ph> an.</target>`),
      (1, `<target>Rufen Sie <ph id="c1">999</ph> an.</target>`),
      (2, "<alt-trans><target state='translated'>{passport}</target></alt-trans>"),
      (3, "<target>Die Beratung ist kostenlos.</target>"),
    ])

    return_units("checked.xlf", [
      (0, "<target>Sie dürfen nicht arbeiten.</target>"),
      (1, `<target state="translated">Rufen Sie <ph id="c1">112</ph> an.</target>`),
      (2, "<target state='final'>{passport}</target>"),
    ])

    stderr = "leaflets: pasted.xlf: refused “Call 112.”, because 112 is missing or was changed\n"
    expect run_command("build pasted.xlf") == CommandResult {
      exit_code: 1,
      stdout: "pasted.xlf: 1 accepted, 1 refused, 1 unfinished, 2 unconfirmed\nde: 0 of 1 page ready\n",
      stderr,
    }

    expect run_command("build checked.xlf") == CommandResult {
      stdout: "checked.xlf: 3 accepted, 0 refused, 0 unfinished\nde: 1 of 1 page ready\n",
    }

    expect run_command("build pasted.xlf") == CommandResult {
      exit_code: 1,
      stdout: "pasted.xlf: 2 accepted, 1 refused, 1 unfinished, 1 unconfirmed\nde: 1 of 1 page ready\n",
      stderr,
    }

    expect text_of("site/de/help.html").contains("nicht arbeiten.<p>Rufen Sie 112 an.<p>{passport}")
  })
}

test "a pasted suggestion is unconfirmed without its codes, or with changes that don't show"
    with scenarios {
  with_project(() => {
    write_file("pages/help.html", "<p>You may <b>work</b> here.<p>Children can travel alone.")
    translate("first.xlf", [
      `Sie dürfen <bpt id="1">&lt;b&gt;</bpt>arbeiten<ept id="1">&lt;/b&gt;</ept>.`,
      "Kinder dürfen allein reisen.",
    ])

    expect run_command("build first.xlf").stdout.ends_with("de: 1 of 1 page ready\n")
    write_file("pages/help.html", "<p>You may not work here.<p>Children can never travel alone.")
    translate("paste.xlf", [
      "Sie dürfen arbeiten.",
      "Kinder du\u{308}rfen\u{a0}allein rei\u{ad}sen.\u{200e}",
    ])

    expect run_command("build paste.xlf") == CommandResult {
      stdout: "paste.xlf: 0 accepted, 0 refused, 0 unfinished, 2 unconfirmed\nde: 0 of 1 page ready\n",
    }
  })
}

test "a pasted translation is counted after the superseded, and changes nothing" with scenarios {
  with_project(() => {
    take_in_correction()
    saved = text_of("translations/de.json")
    write_file("pages/new.html", "<p>Do sign the form.</p>")
    translate("pasted.xlf", ["Unterschreiben Sie das Formular nicht."])
    (_, some(units)) = text_of("pasted.xlf").cut_text("<body>") else panic("it has a body")
    write_file("both.xlf", text_of("de.xlf").cut_text("</body>").0 + units)

    expect run_command("build both.xlf") == CommandResult {
      stdout: "both.xlf: 0 accepted, 0 refused, 0 unfinished, 1 superseded, 1 unconfirmed\n"
        + "de: 1 of 2 pages ready\n",
    }

    expect text_of("translations/de.json") == saved
  })
}

test "only a translation from before this build makes another unconfirmed" with scenarios {
  with_project(() => {
    write_file("pages/help.html", "<h1>Get help</h1><p>Get help!</p>")
    translate("first.xlf", ["Hilfe holen"])
    translate("second.xlf", ["", "Hilfe holen"])
    is_one_build = each(true, false)
    if not is_one_build { _ = run_command("build first.xlf") }
    expect run_command("build first.xlf second.xlf").stdout.contains("1 of 1 page") == is_one_build
  })
}

test "two volunteers' files can be taken in at once" with scenarios {
  with_project(() => {
    translate("first.xlf", ["Hilfe"])
    translate("second.xlf", ["", german_free])
    check_concurrent("build first.xlf", each("build second.xlf", "extract"))
  })
}

test "whatever fails, the memory is the old one or the new one" with scenarios {
  with_project(() => {
    translate("first.xlf", ["Hilfe"])
    _ = run_command("build first.xlf")
    translate("second.xlf", [german_free, german_call])
    check_all_or_nothing("build second.xlf", reads: ["extract"], ignored_files: ["outgoing/de.xlf"])
  })
}
