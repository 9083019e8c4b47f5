"""What the scripts in this folder share."""
import os
import subprocess
import time
import xml.etree.ElementTree as ET

XLIFF = "{urn:oasis:names:tc:xliff:document:1.2}"


def run(*arguments):
    """Runs the built program, which has to succeed, and returns what it printed."""
    started = time.monotonic()
    printed = subprocess.run([os.environ["PROGRAM"], *arguments], check=True, stdout=subprocess.PIPE, text=True).stdout
    print(f"{' '.join(arguments)}: {time.monotonic() - started:.1f} s")
    return printed


def fill_in(language, change, encoding, leaves_waiting=lambda: False):
    """Translates each unit by changing its words, as a translator's editor would, and writes LANGUAGE-back.xlf."""
    tree = ET.parse(f"outgoing/{language}.xlf")
    for unit in tree.iter(f"{XLIFF}trans-unit"):
        if leaves_waiting():
            continue
        source, target = unit.find(f"{XLIFF}source"), unit.find(f"{XLIFF}target")
        target.set("state", "translated")
        target.text = change(source.text or "")
        for code in source:
            ET.SubElement(target, code.tag, code.attrib).text = code.text
            target[-1].tail = change(code.tail or "")
    tree.write(f"{language}-back.xlf", encoding=encoding)
