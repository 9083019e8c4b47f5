import server/scenarios {
  CommandResult, check_all_or_nothing, check_concurrent, remove_file, run_command, write_file,
}
import ./main { help_page, with_project }
import ./scenes {
  expect_stop, files_below, first_advice, take_in_correction, text_of, translate_and_revise,
}
import ./volunteer { return_units, translate }

test "prune clears what a report counts as outdated, and writes only to translations"
    with scenarios {
  with_project(() => {
    translate_and_revise()
    write_file("pages/more/map.html", "<img alt='You may work.'>")
    _ = run_command("extract de ar")
    _ = run_command("build")
    expect text_of("reports/de.txt").ends_with("Outdated, and not used: 2 translations\n")

    folders = ["outgoing", "site", "reports"]
    earlier = folders.map(folder => files_below(folder))
    expect run_command("prune")
      == CommandResult { stdout: "ar: nothing to clear\nde: 2 outdated translations cleared\n" }

    expect folders.map(folder => files_below(folder)) == earlier
    _ = run_command("build")
    expect not text_of("reports/de.txt").contains("Outdated")
    expect text_of("site/de/more/map.html").contains("arbeiten.")

    remove_file("pages/more/map.html")
    expect run_command("prune ar") == CommandResult { stdout: "ar: nothing to clear\n" }
    expect run_command("prune DE ar de")
      == CommandResult { stdout: "de: 1 outdated translation cleared\nar: nothing to clear\n" }

    expect run_command("extract de").stdout == "de: 4 passages to translate in outgoing/de.xlf\n"
  })
}

test "prune clears nothing unless it can tell what every leaflet says" with scenarios {
  with_project(() => {
    translate_and_revise()
    saved = files_below("translations")
    stop = "leaflets: nothing was cleared, since not all that the leaflets say could be read"
    write_file("pages/old.html", [0xff])
    expect_stop("prune", "pages/old.html: it isn't UTF-8 text\n{stop}")
    write_file("pages/old.html", `<div translate="no">Migrant Help<p>You may work.</p>`)
    expect_stop("prune", "pages/old.html: <div translate=\"no\"> on line 1 has no end tag\n{stop}")

    for name in ["help.html", "old.html"] { remove_file("pages/{name}") }
    for name in ["form.pdf", ".draft.html"] { write_file("pages/{name}", "Help") }
    expect_stop("prune", "there are no leaflets in pages")
    expect files_below("translations") == saved
  })
}

test "prune clears nothing if a language is unknown or its file is damaged" with scenarios {
  with_project(() => {
    expect_stop("prune", "there are no languages yet, so name one, as in: leaflets extract ar")
    translate_and_revise()
    write_file("translations/fr.json", "[")
    saved = files_below("translations")
    expect_stop("prune de pt-br", "pt-br isn't one of this project's languages")
    expect_stop("prune de ../de", "../de isn't a language tag, such as ar or pt-br")
    result = run_command("prune")
    expect result.exit_code == 2 and result.stderr.contains("translations/fr.json is damaged")
    expect files_below("translations") == saved
  })
}

test "wording that comes back after it was cleared waits until its file does too" with scenarios {
  with_project(() => {
    translate_and_revise()
    _ = run_command("prune")
    write_file("pages/help.html", first_advice)
    expect run_command("build") == CommandResult { stdout: "de: 0 of 1 page ready\n" }
    expect text_of("site/de/help.html") == first_advice
    expect run_command("extract").stdout == "de: 3 passages to translate in outgoing/de.xlf\n"
    expect run_command("build first.xlf") == CommandResult {
      stdout: "first.xlf: 3 accepted, 0 refused, 0 unfinished\nde: 1 of 1 page ready\n",
    }
  })
}

test "a leaflet is revised, pruned, changed back and pruned again" with scenarios {
  with_project(() => {
    original = "<p>You may work.</p><p>Call 999 now.</p>"
    revised = "<p>You may not work.</p><p>Call 112 now.</p>"
    card = "<p>Bring your card.</p>"
    write_file("pages/help.html", original + card)
    _ = run_command("extract ar")
    translate("r.xlf", [
      "Sie dürfen arbeiten.",
      `Rufen Sie jetzt <ph id="c1">999</ph> an.`,
      "Bringen Sie Ihre Karte mit.",
    ])

    taken_in = CommandResult {
      stdout: "r.xlf: 3 accepted, 0 refused, 0 unfinished\n"
        + "ar: 0 of 1 page ready\nde: 1 of 1 page ready\n",
    }

    expect run_command("build r.xlf") == taken_in

    write_file("pages/help.html", revised + `<div translate="no">Migrant Help` + card)
    expect run_command("prune").exit_code == 2
    write_file("pages/help.html", revised + card)
    expect run_command("prune de pt-br").exit_code == 2
    expect run_command("prune").stdout
      == "ar: nothing to clear\nde: 2 outdated translations cleared\n"
    expect run_command("extract de").stdout == "de: 2 passages to translate in outgoing/de.xlf\n"

    write_file("pages/help.html", original + card)
    expect run_command("build").stdout == "ar: 0 of 1 page ready\nde: 0 of 1 page ready\n"
    expect run_command("build r.xlf") == taken_in

    write_file("pages/help.html", original)
    expect run_command("prune de").stdout == "de: 1 outdated translation cleared\n"
  })
}

test "a suggestion that went out before it was cleared still needs confirming" with scenarios {
  with_project(() => {
    translate_and_revise()
    _ = run_command("extract")
    return_units("pasted.xlf", [
      (0, "<target>Sie dürfen arbeiten.</target>"),
      (1, `<target>Rufen Sie <ph id="c1">112</ph> an.</target>`),
    ])

    for command in ["prune", "extract", "prune"] { expect run_command(command).exit_code == 0 }
    expect run_command("build pasted.xlf").stdout
      == "pasted.xlf: 0 accepted, 0 refused, 0 unfinished, 2 unconfirmed\nde: 0 of 1 page ready\n"
  })
}

test "a mistake stays superseded when its correction is cleared" with scenarios {
  with_project(() => {
    take_in_correction()
    advice = text_of("pages/help.html")
    write_file("pages/help.html", help_page)
    expect run_command("prune").stdout == "de: 1 outdated translation cleared\n"

    write_file("pages/help.html", advice)
    expect run_command("build de.xlf").stdout
      == "de.xlf: 0 accepted, 0 refused, 0 unfinished, 1 superseded\nde: 0 of 1 page ready\n"
    expect run_command(each("build de-fixed.xlf", "build --restore de.xlf")).stdout
      .ends_with("1 accepted, 0 refused, 0 unfinished\nde: 1 of 1 page ready\n")
  })
}

test "after a prune, an old file doesn't replace a fresh translation unless it's restored"
    with scenarios {
  with_project(() => {
    advice = "<p>Do not sign the form.</p>"
    write_file("pages/help.html", advice)
    translate("old.xlf", ["Unterschreiben Sie das Formular."])
    _ = run_command("build old.xlf")
    write_file("pages/help.html", help_page)
    expect run_command("prune").stdout == "de: 1 outdated translation cleared\n"

    write_file("pages/help.html", advice)
    translate("new.xlf", ["Unterschreiben Sie das Formular nicht."])
    accepted = "1 accepted, 0 refused, 0 unfinished\nde: 1 of 1 page ready\n"
    expect run_command("build new.xlf") == CommandResult { stdout: "new.xlf: {accepted}" }

    saved = text_of("translations/de.json")
    expect run_command("build old.xlf new.xlf") == CommandResult {
      stdout: "old.xlf: 0 accepted, 0 refused, 0 unfinished, 1 superseded\nnew.xlf: {accepted}",
    }

    expect text_of("translations/de.json") == saved
    expect text_of("site/de/help.html").contains("Formular nicht.")

    expect run_command("build --restore old.xlf") == CommandResult { stdout: "old.xlf: {accepted}" }
    expect run_command("build old.xlf") == CommandResult { stdout: "old.xlf: {accepted}" }
    expect run_command("build new.xlf").stdout.contains("0 unfinished, 1 superseded\n")
    expect text_of("site/de/help.html").contains("Formular.")
  })
}

test "whatever fails, pruning clears all that's outdated or none of it" with scenarios {
  with_project(() => {
    translate_and_revise()
    write_file("pages/work.html", "You may work.")
    check_all_or_nothing("prune", reads: ["extract"], ignored_files: ["outgoing/de.xlf"])
  })
}

test "pruning loses nothing that a build takes in at the same time" with scenarios {
  with_project(() => {
    translate_and_revise()
    translate("second.xlf", ["Sie dürfen nicht arbeiten."])
    check_concurrent("prune", each("build second.xlf", "prune"))
  })
}
