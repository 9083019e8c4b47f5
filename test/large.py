#!/usr/bin/env python3
"""Takes a large set of leaflets, and some oddly shaped ones, through the built program and back."""
from pathlib import Path

from helpers import fill_in, run

HEAD = '<!doctype html>\n<html lang="en"><meta charset="utf-8">\n'


def leaflet(page):
    return "".join(
        f'<p>Take <b>form {page}x{line}</b> to <a href="/desk?a&amp;b">the desk</a>. Call 020 7946 {line:04} now.</p>\n'
        for line in range(50)
    )


def translated(text):
    return text.replace("Take", "Nimm").replace("Call", "Wähl")


bodies = {f"topic-{page % 10}/{page}.html": leaflet(page) for page in range(300)}
bodies["one-paragraph.html"] = "<p>" + "".join(f"Take step {step}. " for step in range(10_000))
bodies["one-sentence.html"] = "<p>" + "".join(f"Take <a href=/{step}>{step}x</a>, " for step in range(10_000))
bodies["deep.html"] = "<div><b>" * 10_000 + "Take " + "<i>a " * 10_000 + "b" + "</i>" * 10_000
bodies["misnested.html"] = "<p>" + "<b><i>Take 999</b></i>, " * 10_000 + "1</u>" * 10_000
bodies["one-word.html"] = "Take " + "a-1." * 100_000 + " " + "(1)" * 100_000
for name, body in bodies.items():
    Path("pages", name).parent.mkdir(parents=True, exist_ok=True)
    Path("pages", name).write_text(HEAD + body, encoding="utf-8")

run("extract", "de", "fr")
fill_in("de", translated, encoding="utf-16")
fill_in("fr", lambda text: text, encoding="utf-16")
summary = run("build", "de-back.xlf", "fr-back.xlf").splitlines()[-2:]
assert summary == [f"{language}: {len(bodies)} of {len(bodies)} pages ready" for language in ("de", "fr")], summary

for name, body in bodies.items():
    assert Path("site/de", name).read_text(encoding="utf-8") == HEAD.replace('"en"', '"de"') + translated(body), name
    assert Path("site/fr", name).read_bytes() == Path("pages", name).read_bytes(), name

assert run("extract") == "de: nothing to translate\nfr: nothing to translate\n"
