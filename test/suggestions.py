#!/usr/bin/env python3
"""Changes 2,000 of 20,000 translated passages, and an enormous one, and pastes back what's offered."""
import os
import random
import re
from pathlib import Path

from helpers import run

TARGET = re.compile(r"<source>(.*)</source>\s*<target></target>")
SUGGESTION = re.compile(r"<target></target>\s*<alt-trans.*\s*<source>.*\s*(<target>.*)\s*</alt-trans>")


def write_page(sentences):
    Path("pages").mkdir(exist_ok=True)
    Path("pages/help.html").write_text("".join(f"<p>{sentence}\n" for sentence in sentences), encoding="utf-8")


def send_back(change):
    Path("back.xlf").write_text(change(Path("outgoing/de.xlf").read_text(encoding="utf-8")), encoding="utf-8")
    return run("build", "back.xlf").splitlines()


def pasted(document):
    return SUGGESTION.sub(r"\1", document).replace(' state="needs-review-translation"', "")


def try_revision(name, sentences, translation, revise, suggested, drafted):
    print(name)
    os.mkdir(name)
    os.chdir(name)
    enormous = "Take " + "this and that " * 30_000
    write_page([*sentences, enormous])
    run("extract", "de")
    printed = send_back(lambda document: TARGET.sub(rf"<source>\1</source><target>{translation}</target>", document))
    assert printed[-1] == "de: 1 of 1 page ready", printed

    write_page([*map(revise, sentences[:2000]), *sentences[2000:], enormous + "too"])
    printed = run("extract").splitlines()
    assert printed == [f"de: 2,001 passages to translate in outgoing/de.xlf ({suggested} suggested, {drafted} drafted)"], printed
    printed = send_back(pasted)
    assert printed == ["back.xlf: 0 accepted, 0 refused, 1 unfinished, 2000 unconfirmed", "de: 0 of 1 page ready"], printed
    os.chdir("..")


# These all have the same words and the same translation, so no pair can be ruled out cheaply.
random.seed(1)
shuffled = ["Take " + " ".join(random.sample("abcdefghijklmnopqrst", 20)) for _ in range(20_000)]
try_revision("shuffled", shuffled, "Nimm", lambda sentence: sentence + " too", suggested=2000, drafted=0)

numbered = [f"Call 020 {number:05} now." for number in range(20_000)]
try_revision("numbered", numbered, r"Bitte \1", lambda sentence: sentence.replace("020 ", "030 ", 1), suggested=0, drafted=2000)
