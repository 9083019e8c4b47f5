# Notes

## Rules that must always hold
1. A translation is never used for any wording but the one that it translates.
2. A passage is refused unless its phone numbers, links and emphasis come back exactly, including any number or address that a link both goes to and shows.
3. Returning every passage untranslated rebuilds the original page.
4. A page is never reported as ready while any of its passages lacks a current translation, or a `translate="no"` element runs on for want of its end tag.
5. A translator's words can't change a page's structure.
6. A bad return or a crash never loses a translation that was accepted. Pruning, even if it's interrupted, never takes away or changes one that a leaflet uses today.
7. Without `--restore`, no order or repetition of returned files brings back a superseded translation, or lets a cleared one replace the one in use.
8. A finished build leaves nothing withdrawn in site/LANGUAGE, and never destroys a file in taking it out.
9. A suggestion or a draft that comes back looking the same never reaches a page, or makes one READY, unless a translator marked it as translated.
10. A draft has exactly today's numbers and links, and never the earlier ones in their place.
11. A cleared translation is never suggested or built into a page again, unless a returned file brings it back.
12. A protected number reads in a right-to-left page as it does in the leaflet, within the limits that README.md gives.

## Other rules

### Passages
- A passage is a sentence, or several where the place to cut is doubtful or inside a link or emphasis. The abbreviations that don't end a sentence are English ones.
- An icon, a picture or a custom element doesn't cut a sentence. A script, a formula, a drop-down list, a text box of several lines, ruby, embedded media, or a drawing that has words or a `<title>` does. Each part is then translated alone, and is reused when another part changes.
- A stray or misnested inline tag is *loose*. It doesn't cut a sentence, and goes out as a `<ph>`. One at a sentence's edge goes with it only if its other end is inside. `</br>` is a line break.
- Two sentences with only loose tags between them are still two, unless those tags divide an address or an abbreviation, as in "GOV.UK".
- A link or emphasis that's properly closed around a block, or around anything else that cuts a sentence, cuts it at its own tags too.
- If an element that's kept has no end tag, all that it keeps in its block is one code of the sentence that it starts in.
- The same passage has one translation, on every page. Spacing, character references and tags around the whole sentence aren't part of its wording. Everything else is, including the tags inside it and their addresses. A link around the sentence matters only if it protects a number or an address in it.
- If wording is changed and later changed back, its translation is used again, unless it was cleared in between.
- `alt`, `title`, `aria-label`, `placeholder` and `label` attributes, buttons' values and a page's description are passages too.
- Scripts, styles, `code`, `kbd`, `samp`, `var`, `math` and `translate="no"` aren't translated. On `<html>` and `<body>`, `translate="no"` is ignored.
- A `translate="yes"` element inside one of those is a passage of its own, even in the middle of a sentence.
- Every long number is protected, including years and amounts. A number is long if it has three digits in a row or five in all, or is written like `9-1-1` or `*12#`. Digits that only spaces, a dash or a slash divide are one number, so write "999, 24 hours a day" with its comma.
- A `tel:`, `sms:` or `mailto:` link goes to each of its recipients, and not to its extension, subject or body. It may show a number in any script's digits or with slashes, and an address in any case or with a curled apostrophe. A `*` or `#` that it dials and shows is part of the number.
- A link that dials 15 doesn't protect part of another figure, such as "9.15" or "15 30". Opening hours after it, such as "24 hours", "7 days" or "9am", don't make it one.
- A leaflet is in the language of its `<html lang>`, or else in English.
- Only .html and .htm files are leaflets. Files and folders whose names start with a dot are ignored, unless a link with an ordinary name leads there.
- A link to a folder, wherever that is, counts as one leaflet that can't be read. So does a folder that can't be listed.
- A link that's broken or leads out of pages/ is taken to lead to a folder, unless its name and its target's both end as a common kind of file's does, such as .png or .pdf.

### Suggestions
- A word is a run of letters, accents and digits outside codes, in any case, and however its accents are encoded. Each `<ph>` is one word, equal to any other. Loose tags, `<bpt>` and `<ept>` are ignored, so they don't divide a word.
- Two wordings match by 100 × (L − E) / L, rounded down, and 99 at most. L is the number of words in the longer, and E the fewest words to insert, delete or replace.
- The suggestion is the best match of 60 or more, whether or not a leaflet still says it. Among equals, one that gives a draft wins, and then the wording that was first translated last. A correction doesn't make its wording newer.
- Superseded translations, refused attempts and confirmed copies of the source are never suggested.
- There's a draft if the two wordings differ only in what their codes contain. The kinds of code are `<bpt>`, `<ept>`, a loose tag and any other `<ph>`, so a `translate="no"` element can take a number's place.
- There's no draft if it would be refused, or if the translator also typed out a short number or an address that has since been replaced (rule 10).

### Returned files
- A passage is also refused if it adds a long number or an address, in any script's digits, or if it moves a code into or out of a pair, empties a pair, has no letters, overrides the text's direction, or has an edited source or id.
- Loose tags have to come back outside pairs. Two that start and end an element are checked as a pair is.
- A target that's empty, or has any state but `translated`, `final` or `signed-off`, is unfinished and is ignored. One with no state counts if it differs from its source, unless a `state-qualifier` says that an editor filled it in. The report says how many passages were confirmed as the same as their source.
- A target with no state is unconfirmed if it repeats a translation that other wording, matching 60 or more, had before this build, even a superseded one, a cleared one or a confirmed copy. Typing out what a code showed doesn't make it new, and `--restore` doesn't confirm it. The passage's own translation, in use or superseded and exactly as it was typed, is never unconfirmed, and nor is a target that's refused or unfinished.
- A superseded or cleared translation is recognized only as it was typed, so that a correction may mend just a space or a code.
- Files and their units are taken in order, and new wording replaces the translation in use, however old its file is. A refused correction leaves the earlier translation.
- A confirmed copy of the source is superseded like any other translation, and then rule 3 needs `--restore`. A unit that's refused or unfinished is counted as that, even if its wording is superseded.
- A refused attempt is quoted, with the reason, in the next outgoing file.
- A file's `target-language` has to be one of the project's, in any case. "ar-SA" isn't "ar".
- An outgoing file that was changed in any way is renamed, and not overwritten. So is one that lacks the checksum on its last line. There's no outgoing file when nothing is left to translate.

### Pruning
- Refused attempts at outdated wording are dropped too, but aren't counted.
- If two translations of a passage have been cleared and none is in use, the first to come back wins. The other then needs `--restore`.
- A passage's own cleared translation needs no confirming, even if similar wording has the same one. But if the passage's suggestion or draft repeats it, the unit goes out under a second id, and a target with that id does need confirming (rule 9).

### Built pages
- A page that isn't fully translated is built anyway, with today's source wording wherever a translation is missing.
- A page that has any new wording gets its language and direction on `<html>`, which is added if it's missing. The direction goes by the translations' letters. Words that a translation shares with its source, in any case, don't count unless the page has no others.
- In such a page, untranslated text is marked with the source's language. If it's right-to-left, or a translation has any right-to-left letter or mark, numbers and addresses are isolated so that they read from left to right, whatever tags are in or around them. So are the Latin letters, digits, `*` and `#` that touch one or are hyphenated to it, as in I-589.
- An element's `dir` changes with the page's if it repeated the source's. But in a right-to-left page, an element inside a sentence keeps its own unless its translated words have a right-to-left letter.
- Source wording that has a loose `<span>` or `</span>` is marked by a `<bdi>`, and not by a `<span>`.
- A page that doesn't declare UTF-8 gets its translations as character references.
- The files in pages/ that aren't leaflets are copied to each language's folder as they are.
- A withdrawn file gets a number, as in old-2.pdf, if something different has its name, and so does its folder if a file has that name. The same contents aren't kept twice for one name. A folder in site/LANGUAGE that's emptied is removed.
- A build stops if a file can't be withdrawn, as when links make withdrawn/LANGUAGE overlap pages/ or site/LANGUAGE.
- A build that stops partway leaves no report for the languages that it didn't finish.
- If a language's file in translations/ is gone, the next build removes its report and says so. Its pages stay in site/.
