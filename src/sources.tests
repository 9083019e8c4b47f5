// What the commands do about leaflets and folders that they can't fully read.
import server/scenarios { CommandResult, main_host, remove_file, run_command, write_file }
import ./main { with_project }
import ./scenes { expect_stop, files_below, make_link, set_mode, text_of, translate_and_revise }
import ./volunteer { translate }

test "a page that can't be read doesn't hold up the others" with scenarios {
  with_project(() => {
    write_file("pages/old.HTM", concat(["Pay ", [0xa3], "5"]))
    write_file("pages/.drafts/new.html", "Hidden")
    expect run_command("extract de") == CommandResult {
      exit_code: 1,
      stdout: "de: 3 passages to translate in outgoing/de.xlf\n",
      stderr: "leaflets: pages/old.HTM: it isn't UTF-8 text\n",
    }
  })
}

test "a page isn't ready if a forgotten end tag keeps its advice from translators" with scenarios {
  with_project(() => {
    advice = `<p><span translate="no">Refugee Aid can help. Do not sign the form.</p>`
    write_file("pages/help.html", "<h1>Help</h1>\n{advice}")
    write_file("pages/list.html", `<h1>Help</h1><ul><li translate="no">Refugee Aid<li>Help</ul>`)

    reason = `<span translate="no"> on line 2 has no end tag`
    stderr = "leaflets: pages/help.html: {reason}\n"
    expect run_command("extract de") == CommandResult {
      exit_code: 1,
      stdout: "de: 1 passage to translate in outgoing/de.xlf\n",
      stderr,
    }

    translated = text_of("outgoing/de.xlf").replace("<target>", "<target>Hilfe")
    write_file("de.xlf", translated)
    expect run_command("build de.xlf") == CommandResult {
      exit_code: 1,
      stdout: "de.xlf: 1 accepted, 0 refused, 0 unfinished\nde: 1 of 2 pages ready\n",
      stderr,
    }

    expect text_of("site/de/help.html").ends_with("<h1>Hilfe</h1>\n{advice}")
    expect text_of("reports/de.txt")
      .contains("\nNOT READY  help.html: 1 of 1 passage translated\n  unclosed: {reason}\n")
  })
}

test "a page isn't ready if only the next heading ends a translate=no heading" with scenarios {
  with_project(() => {
    translate("de.xlf", ["Hilfe"])
    write_file(
      "pages/help.html",
      `<h1 translate="no">Refugee Aid<p>Do not sign the form.</p><h2>Help</h2>`,
    )

    expect run_command("build de.xlf") == CommandResult {
      exit_code: 1,
      stdout: "de.xlf: 1 accepted, 0 refused, 2 unfinished\nde: 0 of 1 page ready\n",
      stderr: "leaflets: pages/help.html: <h1 translate=\"no\"> on line 1 has no end tag\n",
    }
  })
}

// Moves a folder that has only b.html.
fn move_folder(from: Str, to: Str) {
  write_file("{to}/b.html", text_of("{from}/b.html"))
  remove_file("{from}/b.html")
  main_host().edit_disk(disk => { _ = disk.folders.swap_remove(from) })
}

test "a folder that has become a link is named, and its translations aren't cleared"
    with scenarios {
  with_project(() => {
    write_file("pages/help.html", "<p>Help")
    write_file("pages/sub/b.html", "<p>You may work.")
    translate("back.xlf", ["Hilfe", "Sie dürfen arbeiten."])
    expect run_command("build back.xlf").stdout.ends_with("de: 2 of 2 pages ready\n")

    move_folder("pages/sub", "sub")
    make_link("pages/sub", "../sub")
    saved = files_below("translations")
    pruned = run_command("prune")
    expect pruned.exit_code == 2 and pruned.stdout == ""
    expect pruned.stderr.contains("leaflets: pages/sub: ") and files_below("translations") == saved

    extracted = run_command("extract")
    expect extracted.exit_code == 1 and extracted.stdout == "de: nothing to translate\n"
    expect extracted.stderr.contains("leaflets: pages/sub: ")
  })
}

type Obstacle = link_out | link_to_hidden | link_to_link | broken_link | link_loop | no_permission

test "whatever keeps a folder from being read, each command names it and nothing is cleared"
    with scenarios {
  with_project(() => {
    name = each("sub", "v1.2", "old.pdf", "a/sub")
    folder = "pages/{name}"
    up = "../".repeat(name.count("/"))
    write_file("pages/help.html", "<p>Help")
    write_file("{folder}/b.html", "<p>You may work.")
    translate("back.xlf", ["Hilfe", "Hilfe!"])
    _ = run_command("build back.xlf")

    obstacle = each(Obstacle.all)
    if obstacle is not :no_permission {
      move_folder(folder, if obstacle is :link_out { "moved" } else { "pages/.moved" })
    }

    match obstacle {
      :link_out => make_link(folder, "{up}../moved")
      :link_to_hidden => make_link(folder, "{up}.moved")
      :link_to_link => {
        make_link("pages/.link", ".moved")
        make_link(folder, "{up}.link")
      }
      :broken_link => make_link(folder, "unplugged")
      :link_loop => make_link(folder, "{up}../{folder}/more")
      :no_permission => set_mode(folder, each(0o000, 0o400))
    }

    saved = files_below("translations")
    for (command, exit_code) in [("prune", 2), ("extract", 1), ("build", 1)] {
      result = run_command(command)
      expect result.exit_code == exit_code and result.stderr.contains("leaflets: {folder}: ")
      expect files_below("translations") == saved
    }

    expect text_of("reports/de.txt").contains("\nNOT BUILT  {name}: ")
    expect files_below("site/de").keys() == ["help.html"]
  })
}

test "no command goes on if pages itself can't be read" with scenarios {
  with_project(() => {
    translate_and_revise()
    set_mode("pages", each(0o000, 0o400))
    expect_stop(each("extract", "build", "prune"), "pages: access is denied")
  })
}

test "links to pictures, and names that start with a dot, don't hold up pruning" with scenarios {
  with_project(() => {
    translate_and_revise()
    for name in ["logo.png", "pages/.forms/latest", "pages/.locked/a.html"] {
      write_file(name, "Ours")
    }

    make_link("pages/logo.PNG", "../logo.png")
    make_link("pages/form", ".forms/latest")
    make_link("pages/.drafts", "../drafts")
    set_mode("pages/.locked", 0o000)
    expect run_command("extract").exit_code == 0
    expect run_command("prune").stdout == "de: 3 outdated translations cleared\n"
  })
}
