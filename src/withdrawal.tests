// What a build does with the files in site/ that no longer have an original.
import server/scenarios {
  CommandResult, main_host, read_file, remove_file, run_command, write_file,
}
import ./main { help_page, with_project }
import ./scenes { files_below, text_of }

test "a page is withdrawn when its source is gone or can't be read" with scenarios {
  with_project(() => {
    _ = run_command("extract de")
    _ = run_command("build")
    write_file("site/de/old/withdrawn.html", "Alt")
    write_file("site/de/print.pdf", "Ours")
    write_file("pages/help.html", [0xff])
    expect run_command("build").exit_code == 1
    expect read_file("site/de/help.html") is none
      and read_file("site/de/old/withdrawn.html") is none
    expect read_file("site/de/print.pdf") is none and text_of("withdrawn/de/print.pdf") == "Ours"
    expect text_of("withdrawn/de/help.html") == help_page
    expect text_of("reports/de.txt").contains("NOT BUILT  help.html")
  })
}

test "a withdrawn form and a handmade page are moved out of the site" with scenarios {
  with_project(() => {
    _ = run_command("extract de")
    write_file("pages/forms/new.pdf", "new")
    for name in ["index.html", "forms/new.pdf", "forms/old.pdf", ".htaccess"] {
      write_file("site/de/{name}", name)
    }

    expect run_command("build") == CommandResult {
      stdout: "de: moved forms/old.pdf to withdrawn/de\nde: moved index.html to withdrawn/de\n"
        + "de: 0 of 1 page ready\n",
    }

    for name in ["forms/old.pdf", "index.html"] {
      expect read_file("site/de/{name}") is none and text_of("withdrawn/de/{name}") == name
    }

    expect text_of("site/de/forms/new.pdf") == "new" and text_of("site/de/.htaccess") == ".htaccess"
  })
}

// Among these are a file and a folder of one name, and a name that a second copy might be given.
table Name  | path: Str {
  page      | "index.html"
  form      | "form.pdf"
  numbered  | "form-2.pdf"
  bare      | "old"
  in_folder | "old/form.pdf"
}

data Round { has_form: Bool, stray: Name, is_revised: Bool }
type Rounds = List<Round> where it.size <= 6

test "a build leaves just what has an original, and all that it takes out is kept" (rounds: Rounds)
    with scenarios {
  with_project(() => {
    _ = run_command("extract de")
    write_file("site/de/.well-known/a.html", "Ours")
    for round in rounds {
      original = if round.has_form { Name.form.path } else { Name.page.path }
      write_file("pages/{original}", "Original")
      write_file("site/de/{round.stray.path}", "{round.stray.path} {round.is_revised}")
      published = files_below("site/de")
      earlier = files_below("withdrawn/de")
      expect run_command("build").exit_code == 0

      staying: List<Text> = [".well-known/a.html", "help.html", original]
      withdrawn = files_below("withdrawn/de")
      expect files_below("site/de").keys().sorted() == staying.sorted()
      expect earlier.all((name, contents) => withdrawn.get(name) == contents)
      expect published.all(
        (name, contents) => staying.has(name) or withdrawn.values().has(contents)
      )
      remove_file("pages/{original}")
    }
  })
}

test "each version of a withdrawn file is kept once" with scenarios {
  with_project(() => {
    _ = run_command("extract ar de")
    for version in ["first", "second", "first", "second"] {
      write_file("site/de/old.pdf", version)
      expect run_command("build").stdout
        == "ar: 0 of 1 page ready\nde: moved old.pdf to withdrawn/de\nde: 0 of 1 page ready\n"
    }

    expect files_below("withdrawn").keys().sorted() == ["de/old-2.pdf", "de/old.pdf"]
    expect text_of("withdrawn/de/old.pdf") == "first"
    expect text_of("withdrawn/de/old-2.pdf") == "second"
  })
}

test "whatever fails, a withdrawn file isn't lost, even on its way to another disk" with scenarios {
  with_project(() => {
    if each(false, true) { main_host().edit_disk(disk => disk.mount("withdrawn")) }
    _ = run_command("extract de")
    earlier = each("first", "second")
    write_file("withdrawn/de/old.pdf", earlier)
    write_file("site/de/old.pdf", "second")
    has_finished = simulate(() => run_command("build")).exit_code == 0
    if not has_finished { expect run_command("build").exit_code == 0 }

    expect read_file("site/de/old.pdf") is none and text_of("withdrawn/de/old.pdf") == earlier
    expect earlier == "second" or text_of("withdrawn/de/old-2.pdf") == "second"
  })
}
