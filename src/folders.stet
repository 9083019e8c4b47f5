// What the modules that list and write a project's folders share.
import io

pub fn is_unhidden_file(entry: io.WalkEntry) -> Bool {
  entry.stat.kind is not :folder and not is_hidden(entry.name)
}

pub fn is_hidden(name: Str) -> Bool { name.starts_with(".") or name.contains("/.") }

pub fn overlap(a: Path, b: Path) -> Bool { io.is_within(a, b) or io.is_within(b, a) }

pub fn below(folder: Path, name: Str) -> Path {
  folder.inside(name) else panic("a name from a listing stays inside its folder")
}
