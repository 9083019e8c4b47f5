// The pages and reports that a build writes. intake.tests and withdrawal.tests have the rest of it.
import server/scenarios { CommandResult, read_file, remove_file, run_command, write_file }
import ./main { help_page, with_project }
import ./scenes { german_call, german_free, text_of }
import ./volunteer { filled_in, outgoing_sources, translate }

test "build writes every page, with the files that it needs, and a report" with scenarios {
  with_project(() => {
    write_file("pages/maps/town.png", "picture")
    _ = run_command("extract de")
    expect run_command("build") == CommandResult { stdout: "de: 0 of 1 page ready\n" }
    expect text_of("site/de/help.html") == help_page
    expect text_of("site/de/maps/town.png") == "picture"
    expect text_of("reports/de.txt") == """
      de: 0 of 1 page ready

      NOT READY  help.html: 0 of 3 passages translated
        waiting: “Help”
        waiting: “It's free.”
        waiting: “Call 0808 801 0503.”

      """
  })
}

test "a returned file becomes a finished page" with scenarios {
  with_project(() => {
    translate("back.xlf", ["Hilfe", german_free, german_call])
    expect run_command("build back.xlf") == CommandResult {
      stdout: "back.xlf: 3 accepted, 0 refused, 0 unfinished\nde: 1 of 1 page ready\n",
    }

    expect text_of("site/de/help.html") == """
      <!doctype html>
      <html lang="de"><meta charset="utf-8">
      <h1>Hilfe</h1>
      <p>Es ist <b>gratis</b>. Ruf 0808 801 0503 an.</p>
      """

    expect run_command("extract").stdout == "de: nothing to translate\n"
    expect read_file("outgoing/de.xlf") is none
  })
}

test "returning every passage untranslated rebuilds the original" with scenarios {
  with_project(() => {
    copies = ["Help", german_free, german_call]
      .map(text => text.replace("Es ist", "It's").replace("gratis", "free"))
      .map(text => text.replace("Ruf", "Call").replace(" an.", "."))

    (state, ready) = each(("", 0), (` state="final"`, 1))
    translate("back.xlf", copies)
    write_file("back.xlf", text_of("back.xlf").replace("<target", "<target{state}"))
    expect run_command("build back.xlf").stdout.ends_with("de: {ready} of 1 page ready\n")
    expect text_of("site/de/help.html") == help_page
  })
}

test "when a leaflet changes, its old translation leaves the page and can't come back"
    with scenarios {
  with_project(() => {
    translate("back.xlf", ["Hilfe", german_free, german_call])
    _ = run_command("build back.xlf")
    write_file("pages/help.html", help_page.replace("It's", "It isn't"))

    expect run_command("build back.xlf") == CommandResult {
      exit_code: 1,
      stdout: "back.xlf: 2 accepted, 1 refused, 0 unfinished\nde: 0 of 1 page ready\n",
      stderr: "leaflets: back.xlf: refused “It's free.”, because no leaflet says this any more\n",
    }

    expect text_of("site/de/help.html").ends_with(
      `<p><span lang="en" dir="ltr">It isn't <b>free</b>.</span> Ruf 0808 801 0503 an.</p>`
    )

    expect run_command("extract").stdout == "de: 1 passage to translate in outgoing/de.xlf\n"
  })
}

test "the whole translation of such a sentence leaves the page when any of it changes"
    with scenarios {
  with_project(() => {
    start = each("<b><i>You must</b></i>", "You must</span>", "You must</br>")
    write_file("pages/help.html", "<h1>Help</h1><p>{start} sign the form.</p>")
    _ = run_command("extract de")
    targets = outgoing_sources().map(source => {
      source
        .replace("Help", "Hilfe")
        .replace("You must", "Das Formular")
        .replace("sign the form", "müssen Sie unterschreiben")
    })

    translate("back.xlf", targets)
    expect run_command("build back.xlf").stdout.ends_with("de: 1 of 1 page ready\n")
    expect text_of("site/de/help.html").ends_with(
      "<p>{start.replace("You must", "Das Formular")} m&#252;ssen Sie unterschreiben.</p>"
    )

    write_file("pages/help.html", text_of("pages/help.html").replace("must", "must not"))
    expect run_command("build").stdout == "de: 0 of 1 page ready\n"
    expect text_of("site/de/help.html")
      .contains("{start.replace("must", "must not")} sign the form.")
  })
}

test "Arabic pages have their direction, and their numbers isolated whole" with scenarios {
  with_project(() => {
    head = `<html lang="en"><meta charset="utf-8"><p>`
    number = "<b>0808</b> <b>801</b> <b>0503</b>"
    write_file("pages/call.html", "{head}Call {number} now.")
    write_file("pages/form.html", "{head}Send form I-589 now.")
    write_file("pages/help.html", "{head}Ask Migrant Help or Citizens Advice.")
    _ = run_command("extract ar")

    var returned = filled_in(text_of("outgoing/ar.xlf"), :unconfirmed_copy, "")
    for (english, arabic) in [
      ("<target>Call", "<target>اتصل"),
      ("<target>Send form", "<target>أرسل النموذج"),
      ("<target>Ask Migrant Help or", "<target>اسأل Migrant Help أو"),
      ("now.</target>", "الآن.</target>"),
    ] {
      returned = returned.replace(english, arabic)
    }

    write_file("r.xlf", returned)
    expect run_command("build r.xlf") == CommandResult {
      stdout: "r.xlf: 3 accepted, 0 refused, 0 unfinished\nar: 3 of 3 pages ready\n",
    }

    built = `<html dir="rtl" lang="ar"><meta charset="utf-8"><p>`
    expect text_of("site/ar/call.html") == "{built}اتصل &#x2066;{number}&#x2069; الآن."
    expect text_of("site/ar/form.html") == "{built}أرسل النموذج &#x2066;I-589&#x2069; الآن."
    expect text_of("site/ar/help.html") == "{built}اسأل Migrant Help أو Citizens Advice."
  })
}

test "a build that can't finish leaves no report to vouch for old pages" with scenarios {
  with_project(() => {
    _ = run_command("extract de")
    _ = run_command("build")
    write_file("translations/de.json", "[")
    expect run_command("build").exit_code == 2 and read_file("reports/de.txt") is none
  })
}

test "a language whose memory is gone keeps no report" with scenarios {
  with_project(() => {
    write_file("reports/de.txt", "de: 1 of 1 page ready\n")
    write_file("reports/faq.txt", "Ours")
    _ = run_command("extract fr")
    expect run_command("build") == CommandResult {
      exit_code: 1,
      stdout: "fr: 0 of 1 page ready\n",
      stderr: "leaflets: translations/de.json is missing, so site/de is no longer kept current\n",
    }

    expect read_file("reports/de.txt") is none and text_of("reports/faq.txt") == "Ours"
  })
}

test "whatever befalls a memory, a build leaves no outdated page reported as ready" with scenarios {
  with_project(() => {
    translate("back.xlf", ["Hilfe", german_free, german_call])
    _ = run_command(each("extract de", "extract ar fr"))
    expect run_command("build back.xlf").stdout.contains("de: 1 of 1 page ready")

    write_file("pages/help.html", "No help")
    language = each("ar", "de", "fr")
    path = "translations/{language}.json"
    if each(true, false) { remove_file(path) } else { write_file(path, "") }
    _ = run_command("build")
    expect not (read_file("reports/de.txt") else "").contains("\nREADY")
  })
}
