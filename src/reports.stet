// Keeps the files in reports/. readiness.stet decides what they say.
import io
import ./languages { Language }
import ./readiness { Report }

// Other files may be kept beside the reports, so a name such as faq.txt isn't enough.
pub fn reported_languages() -> List<Language> {
  names = io.list_names("reports") catch io.Error { reason: :missing, .. } { return [] }
  names
    .filter_map(name => Language.of(try name.strip_suffix(".txt")))
    .filter(language => io.read("reports/{language}.txt").starts_with("{language}: "))
}

// A report vouches for the pages, so it's removed before they change and saved after they have.
pub fn remove_report(language: Language) { io.remove("reports/{language}.txt") }

pub fn save_report(language: Language, report: Report) {
  io.make_folders("reports")
  io.save("reports/{language}.txt", report.text())
}
