// Moves files into a folder, without replacing anything that's there.
import file_details
import io

// Moves the file to `name` below the folder. A part of that name gets a number if something else
// has it already, as in forms/old-2.pdf.
pub fn move_into(folder: Path, name: Str, file: Path) {
  // A file is removed only once its copy has been made or found, and nothing is written over.
  claim before io.remove(removed, _) {
    file_details.copy_new(from: removed) returned _ or is_copy(original: removed) returned true
  }

  claim never uses files except [
    files.read,
    io.make_folders,
    io.rename_new,
    file_details.copy_new,
    io.sync,
    io.remove,
  ]

  io.make_folders(folder)
  (first, rest) = name.cut('/')
  var number = 0
  loop {
    number += 1
    place: Path = "{folder}/{numbered(first, number)}"
    occupant = io.stat_no_follow(place)?.kind
    if rest is some(below) {
      if occupant is none | some(:folder) { return move_into(place, below, file) }
    } else if occupant is none {
      return move_new(file, place)
    } else if is_copy(place, file) {
      io.sync(place)
      io.sync(folder)
      return io.remove(file)
    }
  }
}

const max_name_bytes = 255  // This limit comes from the file systems.

fn numbered(name: Str, number: Int) -> Text {
  if number == 1 { return name }
  stem = name.cut_last('.').0
  ending = "-{number}{name[stem.size..]}"
  if ending.size >= max_name_bytes { return "{number}" }
  stem.first_bytes(max_name_bytes - ending.size) + ending
}

fn is_copy(other: Path, original: Path) -> Bool {
  is_plain_file(other) and is_plain_file(original) and io.read(other) == io.read(original)
}

fn is_plain_file(path: Path) -> Bool { io.stat_no_follow(path)?.kind == :file }

fn move_new(file: Path, place: Path) {
  io.rename_new(file, place) catch e {
    if e.reason is not :cross_device or not is_plain_file(file) { fail e }
    file_details.copy_new(file, place)
    io.remove(file)
  }
}

expect numbered("old.tar.gz", 2) == "old.tar-2.gz" and numbered("old", 3) == "old-3"
expect numbered("é".repeat(125) + ".html", 2) == "é".repeat(124) + "-2.html"
