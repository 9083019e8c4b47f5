"""The Python side of xliff.stet."""
import xml.etree.ElementTree as ET

from stet import Code, Piece, Role, Section, Unit

NAMESPACE = "urn:oasis:names:tc:xliff:document:1.2"
XML_SPACE = "{http://www.w3.org/XML/1998/namespace}space"
ELEMENT_OF_ROLE = {Role.open: "bpt", Role.close: "ept", Role.markup: "ph", Role.contact: "ph", Role.loose: "ph"}


def fill(element, pieces):
    # Even an empty target gets an end tag, for those who type into the file.
    element.text = ""
    last = None
    for piece in pieces:
        match piece:
            case Piece.code(code):
                last = ET.SubElement(element, ELEMENT_OF_ROLE[code.role], id=code.id)
                last.text, last.tail = code.text, ""
            case Piece.words(text) if last is None:
                element.text += text
            case Piece.words(text):
                last.tail += text


def indent(element, depth=0):
    """ET.indent would also add spaces between a passage's codes."""
    if element.tag in ("source", "target") or len(element) == 0:
        return
    element.text = "\n" + "  " * (depth + 1)
    for child in element:
        child.tail = element.text
        indent(child, depth + 1)
    element[-1].tail = "\n" + "  " * depth


def write(sections):
    root = ET.Element("xliff", version="1.2", xmlns=NAMESPACE)
    for section in sections:
        languages = {"source-language": section.source_language, "target-language": section.target_language}
        file = ET.SubElement(root, "file", {"original": section.page, **languages, "datatype": "html"})
        body = ET.SubElement(file, "body")
        for unit in section.units:
            element = ET.SubElement(body, "trans-unit", {"id": unit.id, XML_SPACE: "preserve"})
            fill(ET.SubElement(element, "source"), unit.source)
            fill(ET.SubElement(element, "target", {"state": unit.state} if unit.state else {}), unit.target)
            if unit.suggestion is not None:
                earlier = ET.SubElement(element, "alt-trans", {"match-quality": str(unit.suggestion.quality)})
                fill(ET.SubElement(earlier, "source"), unit.suggestion.source.pieces)
                fill(ET.SubElement(earlier, "target"), unit.suggestion.target.pieces)
            for note in unit.notes:
                ET.SubElement(element, "note").text = note
    indent(root)
    document = ET.tostring(root, encoding="unicode", short_empty_elements=False)
    return f'<?xml version="1.0" encoding="UTF-8"?>\n{document}\n'


class NoDoctype(ET.TreeBuilder):
    """A doctype could declare entities that expand without limit, and XLIFF 1.2 needs none."""

    def doctype(self, name, pubid, system):
        raise ValueError("it has a doctype")


def named(name):
    return f"{{{NAMESPACE}}}{name}"


def code_of(element):
    """Whatever isn't recognized becomes a code that no source has, so its passage is refused."""
    id, text = element.get("id", ""), "".join(element.itertext())
    if element.tag == named("bpt"):
        return Code(Role.open, id, text)
    if element.tag == named("ept"):
        return Code(Role.close, id, text)
    if element.tag == named("ph") and id.startswith("t"):
        return Code(Role.loose, id, text)
    if element.tag == named("ph"):
        return Code(Role.markup if text.startswith("<") else Role.contact, id, text)
    return Code(Role.markup, "", f"<{element.tag.rpartition('}')[2]}>")


def pieces_of(element):
    if element.text:
        yield Piece.words(element.text)
    for child in element:
        # Editors wrap segments and comments in <mrk>, which means nothing to a reader.
        if child.tag == named("mrk"):
            yield from pieces_of(child)
        else:
            yield Piece.code(code_of(child))
        if child.tail:
            yield Piece.words(child.tail)


def unit_of(element):
    sources, targets = element.findall(named("source")), element.findall(named("target"))
    if len(sources) != 1 or len(targets) > 1:
        raise ValueError(f"unit {element.get('id')} doesn't have one source and at most one target")
    target = targets[0] if targets else ET.Element("target")
    notes = [note.text or "" for note in element.findall(named("note"))]
    state = target.get("state") or target.get("state-qualifier", "")
    return Unit(element.get("id", ""), list(pieces_of(sources[0])), list(pieces_of(target)), state, notes, None)


def section_of(file):
    # Nothing in a suggestion is taken in, not even a whole unit that was pasted there.
    for suggestion in list(file.iter(named("alt-trans"))):
        del suggestion[:]
    units = [unit_of(element) for element in file.iter(named("trans-unit"))]
    return Section(file.get("original", ""), file.get("source-language", ""), file.get("target-language", ""), units)


def parse(document):
    root = ET.fromstring(document, ET.XMLParser(target=NoDoctype()))
    if root.tag != named("xliff"):
        raise ValueError("it isn't XLIFF 1.2")
    files = root.findall(named("file"))
    if not files:
        raise ValueError("it has no <file> element")
    return [section_of(file) for file in files]
