// Helpers for the tests that run whole commands, inside main.tests's `with_project`.
import file_details
import system
import server/scenarios { CommandResult, main_host, read_file, run_command, write_file }
import ./volunteer { translate }

pub fn text_of(path: Str) -> Text { read_file(path) else panic("{path} is missing") }

// Returns the contents of each file, by its name below the folder.
pub fn files_below(folder: Str) -> Map<Text, List<u8>> {
  Map.of_pairs(main_host().edit_disk(disk => {
    disk.files.filter_map(
      (path, contents) => (copy try path.strip_prefix("{folder}/"), copy contents)
    )
  }))
}

pub fn expect_stop(command: Str, message: Str) {
  expect run_command(command) == CommandResult { exit_code: 2, stderr: "leaflets: {message}\n" }
}

pub fn make_link(name: Str, target: Str) {
  (from, to) = (system.any_path(name), system.any_path(target))
  main_host().edit_disk(disk => {
    with Fs, Disk, FileInfo, FileControl = edit disk { file_details.make_symlink(to, from) }
  })
}

pub fn set_mode(name: Str, mode: u16) {
  path = system.any_path(name)
  main_host().edit_disk(disk => {
    with Fs, Disk, FileInfo, FileControl = edit disk { file_details.chmod(path, mode) }
  })
}

pub const german_call = `Ruf <ph id="c1">0808 801 0503</ph> an.`
pub const german_free = `Es ist <bpt id="1">&lt;b&gt;</bpt>gratis<ept id="1">&lt;/b&gt;</ept>.`

// de.xlf has lost the "not", and de-fixed.xlf corrects it.
pub fn take_in_correction() {
  write_file("pages/help.html", "<p>Do not sign the form.</p>")
  translate("de.xlf", ["Unterschreiben Sie das Formular."])
  translate("de-fixed.xlf", ["Unterschreiben Sie das Formular nicht."])
  expect run_command("build de.xlf de-fixed.xlf") == CommandResult {
    stdout: "de.xlf: 1 accepted, 0 refused, 0 unfinished\n"
      + "de-fixed.xlf: 1 accepted, 0 refused, 0 unfinished\nde: 1 of 1 page ready\n",
  }
}

pub const first_advice = "<p>You may work.<p>Call 999.<p>Bring your pasport with you."

// A translated leaflet gains a word, a new number, a mended typo and a new sentence.
pub fn translate_and_revise() {
  write_file("pages/help.html", first_advice)
  translate("first.xlf", [
    "Sie dürfen arbeiten.",
    `Rufen Sie <ph id="c1">999</ph> an.`,
    "Bringen Sie Ihren Pass mit.",
  ])

  expect run_command("build first.xlf") == CommandResult {
    stdout: "first.xlf: 3 accepted, 0 refused, 0 unfinished\nde: 1 of 1 page ready\n",
  }

  write_file(
    "pages/help.html",
    "<p>You may not work.<p>Call 112.<p>Bring your passport with you.<p>Advice is free.",
  )
}
