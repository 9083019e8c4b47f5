#!/usr/bin/env python3
"""Builds Arabic pages with numbers among all sorts of tags, and has FriBidi lay them out."""
import ctypes
import ctypes.util
import os
import random
import re
import sys
from html.parser import HTMLParser
from pathlib import Path

from helpers import fill_in, run

RIGHT_TO_LEFT_PARAGRAPH = 0x111
LRI, RLI, FSI, PDI, LRO, RLO, PDF = "\u2066\u2067\u2068\u2069\u202d\u202e\u202c"
INVISIBLE = re.compile("[\u200e\u200f\u202a-\u202e\u2066-\u2069\ufeff]")

library = ctypes.util.find_library("fribidi")
if library is None:
    Path(os.environ["SKIP_FILE"]).write_text("FriBidi isn't installed")
    sys.exit()
fribidi = ctypes.CDLL(library)


def from_left_to_right(line):
    shown = ctypes.create_unicode_buffer(len(line) + 1)
    direction = ctypes.c_uint32(RIGHT_TO_LEFT_PARAGRAPH)
    assert fribidi.fribidi_log2vis(ctypes.c_wchar_p(line), len(line), ctypes.byref(direction), shown, None, None, None)
    return INVISIBLE.sub("", shown.value)


def controls_of(tag, direction):
    """The characters that CSS puts at an inline element's start and end."""
    if tag == "bdo":
        return FSI + (LRO if direction == "ltr" else RLO), PDF + PDI
    if tag == "bdi" or direction:
        return {"ltr": LRI, "rtl": RLI}.get(direction, FSI), PDI
    return "", ""


class Lines(HTMLParser):
    """Reads a paragraph's contents. A <br> ends all controls, and the open elements start theirs again."""

    def __init__(self, paragraph):
        super().__init__()
        self.lines, self.open = [""], []
        self.feed(paragraph)
        self.close()

    def handle_starttag(self, tag, attrs):
        if tag == "br":
            self.lines.append("".join(start for _, start, _ in self.open))
        elif tag != "wbr":
            self.open.append((tag, *controls_of(tag, dict(attrs).get("dir"))))
            self.lines[-1] += self.open[-1][1]

    def handle_endtag(self, tag):
        if tag == "br":
            self.handle_starttag(tag, [])
        while any(name == tag for name, _, _ in self.open):
            name, _, end = self.open.pop()
            self.lines[-1] += end
            if name == tag:
                break

    def handle_data(self, data):
        self.lines[-1] += data


NUMBERS = [
    "0808 801 0503", "+44 (0)20 7946 0000", "020\u00a07946\u00a00000", "116-123", "9-1-1", "*120*1#", "566#", "*3450",
    "I-589", "EX160", "123ABC", "A123-456-789", "AB12C345", "1-800-RED-CROSS", "É\u2011100 200-b", "N-400/2027x",
]
TAGS = [
    "b", "span class=a", "a href=x", "bdi", "span dir=ltr", "span dir=auto", "bdo dir=ltr", "span translate=no", "code",
]
SENTENCES = ["Call @ now.", "@ now.", "Call @", "Call Aid @, now.", "Call<br>@<br>now.", "Call (@) now.",
             "Call</br>@ now.", "<b><i>Call. Call</b> @ now."]
MISNESTED = ["<q dir=ltr><u>{}</q></u>{}", "<u><q dir=ltr>{}</u>{}</q>", "<q dir=ltr><u>{}</q>{}</u>", "{}<u>{}"]
WRAPPED_SENTENCES = ["Call <{0}>now @</{1}>.", "<{0}>@ now</{1}> now.", "Call <{0}>Aid<br>@</{1}> now."]


def tagged(text, depth):
    """Puts tags around and among the text's characters."""
    if depth == 0 or not text:
        return text + random.choice(["", "", "", "", "<wbr>", "<!-- c -->", "<i></i>", "</u>", "<s><em></s></em>"])
    start, end = sorted(random.sample(range(len(text) + 1), 2)) if random.random() < 0.7 else (0, len(text))
    tag = random.choice(TAGS)
    before, inside, after = (tagged(part, random.randrange(depth)) for part in (text[:start], text[start:end], text[end:]))
    return f"{before}<{tag}>{inside}</{tag.split()[0]}>{after}"


def paragraph(number):
    tag = random.choice(TAGS)
    sentence = random.choice(SENTENCES + WRAPPED_SENTENCES).format(tag, tag.split()[0])
    if random.random() < 0.1:
        at = random.randrange(1, len(number))
        return sentence.replace("@", random.choice(MISNESTED).format(number[:at], number[at:]))
    return sentence.replace("@", tagged(number, random.randrange(4)))


def in_arabic(words):
    # An editor may put a direction mark after a hyphen.
    words = re.sub("(?<=[A-ZÉ][-\u2011])$", random.choice(["", "", "\u200e", "\u200f"]), words)
    return words.replace("Call", "اتصل").replace("now", "الآن")


random.seed(1)
numbers = random.choices(NUMBERS, k=10_000)
sources = [paragraph(number) for number in numbers]
Path("pages").mkdir()
Path("pages/help.html").write_text("<html lang=en><meta charset=utf-8>" + "".join(f"<p>{each}" for each in sources), encoding="utf-8")
run("extract", "ar")
fill_in("ar", in_arabic, encoding="utf-8", leaves_waiting=lambda: random.random() < 0.1)
run("build", "ar-back.xlf")

head, *built = Path("site/ar/help.html").read_text(encoding="utf-8").split("<p>")
assert 'dir="rtl"' in head, head
wrong = []
for number, source, page in zip(numbers, sources, built, strict=True):
    shown = [from_left_to_right(line) for line in Lines(page).lines]
    if not any(number in line for line in shown):
        wrong.append(f"{source}\n  is built as {page}\n  and shows {shown}")
assert not wrong, f"{len(wrong)} numbers are out of order:\n" + "\n".join(sorted(wrong, key=len)[:5])
