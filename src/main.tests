// These tests run the real main, with the real Python, on a simulated machine.
import server/scenarios {
  CommandResult, check_all_or_nothing, check_concurrent, read_file, run_command, write_file,
}

const help_page = """
  <!doctype html>
  <html lang="en"><meta charset="utf-8">
  <h1>Help</h1>
  <p>It's <b>free</b>. Call 0808 801 0503.</p>
  """

fn with_project(scene: fn()) {
  scenarios.run(main, autostart: false, files: [("pages/help.html", help_page)], scene)
}

fn text_of(path: Str) -> Text { read_file(path) else panic("{path} is missing") }

test "extract writes a file for each language, and remembers the languages" with scenarios {
  with_project(() => {
    printed = "de: 3 passages to translate in outgoing/de.xlf\n"
      + "pt-br: 3 passages to translate in outgoing/pt-br.xlf\n"

    expect run_command("extract de pt-BR DE") == CommandResult { stdout: printed }
    expect text_of("outgoing/de.xlf")
      .contains(`<source>Call <ph id="c1">0808 801 0503</ph>.</source>`)
    expect run_command("extract") == CommandResult { stdout: printed }
  })
}

test "extract doesn't overwrite what someone typed into the outgoing file" with scenarios {
  with_project(() => {
    _ = run_command("extract de")
    edited =
      text_of("outgoing/de.xlf").replace_first("<target>", each("<target>Hilfe", "<target>&"))
    write_file("outgoing/de.xlf", edited)
    name = run_command("extract").stdout.lines()[0].cut_last(' ').1 else ""
    expect text_of("{name}") == edited
    expect text_of("outgoing/de.xlf") != edited
  })
}

test "a page that can't be read doesn't hold up the others" with scenarios {
  with_project(() => {
    write_file("pages/old.HTM", concat(["Pay ", [0xa3], "5"]))
    write_file("pages/.drafts/new.html", "Hidden")
    expect run_command("extract de") == CommandResult {
      exit_code: 1,
      stdout: "de: 3 passages to translate in outgoing/de.xlf\n",
      stderr: "leaflets: pages/old.HTM: it isn't UTF-8 text\n",
    }
  })
}

fn expect_stop(command: Str, message: Str) {
  expect run_command(command) == CommandResult { exit_code: 2, stderr: "leaflets: {message}\n" }
}

test "mistakes in a command are explained" with scenarios {
  with_project(() => {
    expect_stop("extract ../de", "../de isn't a language tag, such as ar or pt-br")
    expect_stop("extract", "there are no languages yet, so name one, as in: leaflets extract ar")
  })
}

test "a folder with no pages isn't a project" with scenarios {
  scenarios.run(main, autostart: false, () => {
    expect_stop("extract de", "there's no folder named pages here")
  })
}

test "a damaged memory is left as it is" with scenarios {
  with_project(() => {
    write_file("translations/de.json", "[")
    result = run_command("extract de")
    expect result.exit_code == 2 and result.stderr.contains("translations/de.json is damaged")
    expect text_of("translations/de.json") == "["
  })
}

test "build writes every page, with the files that it needs, and a report" with scenarios {
  with_project(() => {
    write_file("pages/maps/town.png", "picture")
    _ = run_command("extract de")
    expect run_command("build") == CommandResult { stdout: "de: 0 of 1 page ready\n" }
    expect text_of("site/de/help.html") == help_page
    expect text_of("site/de/maps/town.png") == "picture"
    expect text_of("reports/de.txt") == """
      de: 0 of 1 page ready

      NOT READY  help.html: 0 of 3 passages translated
        waiting: “Help”
        waiting: “It's free.”
        waiting: “Call 0808 801 0503.”

      """
  })
}

test "a page is withdrawn when its source is gone or can't be read" with scenarios {
  with_project(() => {
    _ = run_command("extract de")
    _ = run_command("build")
    write_file("site/de/old/withdrawn.html", "Alt")
    write_file("site/de/print.pdf", "Ours")
    write_file("pages/help.html", [0xff])
    expect run_command("build").exit_code == 1
    expect read_file("site/de/help.html") is none
      and read_file("site/de/old/withdrawn.html") is none
    expect text_of("site/de/print.pdf") == "Ours"
    expect text_of("reports/de.txt").contains("NOT BUILT  help.html")
  })
}

test "a build that can't finish leaves no report to vouch for old pages" with scenarios {
  with_project(() => {
    _ = run_command("extract de")
    _ = run_command("build")
    write_file("translations/de.json", "[")
    expect run_command("build").exit_code == 2 and read_file("reports/de.txt") is none
  })
}

const german_call = `Ruf <ph id="c1">0808 801 0503</ph> an.`
const german_free = `Es ist <bpt id="1">&lt;b&gt;</bpt>gratis<ept id="1">&lt;/b&gt;</ept>.`

// Extracts German, and fills in the targets in order, as a translator would.
fn translate(returned: Str, targets: [Text]) {
  expect run_command("extract de").exit_code == 0
  var document = text_of("outgoing/de.xlf")
  for target in targets {
    document = document.replace_first("<target></target>", "<target>{target} </target>")
  }

  write_file(returned, document)
}

test "a returned file becomes a finished page" with scenarios {
  with_project(() => {
    translate("back.xlf", ["Hilfe", german_free, german_call])
    expect run_command("build back.xlf") == CommandResult {
      stdout: "back.xlf: 3 accepted, 0 refused, 0 unfinished\nde: 1 of 1 page ready\n",
    }

    expect text_of("site/de/help.html") == """
      <!doctype html>
      <html lang="de"><meta charset="utf-8">
      <h1>Hilfe</h1>
      <p>Es ist <b>gratis</b>. Ruf 0808 801 0503 an.</p>
      """

    expect run_command("extract").stdout == "de: nothing to translate\n"
    expect read_file("outgoing/de.xlf") is none
  })
}

test "when a leaflet changes, its old translation leaves the page and can't come back"
    with scenarios {
  with_project(() => {
    translate("back.xlf", ["Hilfe", german_free, german_call])
    _ = run_command("build back.xlf")
    write_file("pages/help.html", help_page.replace("It's", "It isn't"))

    expect run_command("build back.xlf") == CommandResult {
      exit_code: 1,
      stdout: "back.xlf: 2 accepted, 1 refused, 0 unfinished\nde: 0 of 1 page ready\n",
      stderr: "leaflets: back.xlf: refused “It's free.”, because no leaflet says this any more\n",
    }

    expect text_of("site/de/help.html").ends_with(
      `<p><span lang="en" dir="ltr">It isn't <b>free</b>.</span> Ruf 0808 801 0503 an.</p>`
    )

    expect run_command("extract").stdout == "de: 1 passage to translate in outgoing/de.xlf\n"
  })
}

test "a passage with a wrong phone number is refused, and the rest are kept" with scenarios {
  with_project(() => {
    translate("back.xlf", ["Hilfe", "", german_call.replace("0503", "0530")])
    result = run_command("build back.xlf")
    expect result.exit_code == 1 and result.stdout.contains("1 accepted, 1 refused, 1 unfinished")
    expect not text_of("site/de/help.html").contains("0530")
    expect text_of("reports/de.txt").contains("because 0808 801 0503 is missing or was changed")
  })
}

test "returning every passage untranslated rebuilds the original" with scenarios {
  with_project(() => {
    copies = ["Help", german_free, german_call]
      .map(text => text.replace("Es ist", "It's").replace("gratis", "free"))
      .map(text => text.replace("Ruf", "Call").replace(" an.", "."))

    (state, ready) = each(("", 0), (` state="final"`, 1))
    translate("back.xlf", copies)
    write_file("back.xlf", text_of("back.xlf").replace("<target", "<target{state}"))
    expect run_command("build back.xlf").stdout.ends_with("de: {ready} of 1 page ready\n")
    expect text_of("site/de/help.html") == help_page
  })
}

test "a file that can't be used doesn't hold up the others" with scenarios {
  with_project(() => {
    translate("back.xlf", ["Hilfe"])
    write_file("cut.xlf", text_of("back.xlf").first_bytes(400))
    write_file("other.xlf", text_of("back.xlf").replace(`"de"`, `"fr"`))
    result = run_command("build gone.xlf cut.xlf other.xlf back.xlf")
    expect result.exit_code == 1 and result.stdout.starts_with("back.xlf: 1 accepted")
    expect result.stderr.lines().map(line => copy line.split(':').get(1) else "")
      == [" gone.xlf", " cut.xlf", " other.xlf"]
  })
}

test "two volunteers' files can be taken in at once" with scenarios {
  with_project(() => {
    translate("first.xlf", ["Hilfe"])
    translate("second.xlf", ["", german_free])
    check_concurrent("build first.xlf", each("build second.xlf", "extract"))
  })
}

test "whatever fails, the memory is the old one or the new one" with scenarios {
  with_project(() => {
    translate("first.xlf", ["Hilfe"])
    _ = run_command("build first.xlf")
    translate("second.xlf", [german_free, german_call])
    check_all_or_nothing("build second.xlf", reads: ["extract"], ignored_files: ["outgoing/de.xlf"])
  })
}
