"""The Python side of tokens.stet."""
import html
import re
from html.entities import html5
from html.parser import HTMLParser

from stet import Attribute, Kind, Span, Token

VOID_ELEMENTS = frozenset("area base br col embed hr img input link meta param source track wbr".split())
UNSHOWN_ELEMENTS = ("script", "style")
PICTURE_ELEMENTS = ("svg", "picture")

# XML can't hold control characters, so they count as spaces.
WORD_OR_SPACE = re.compile(r"(?P<space>[\x00- ]+)|[^\x00- ]+")

# html.parser doesn't say where in a tag its attributes are, so these find them as a browser does.
TAG_NAME = re.compile(r"<[^\s/>]+", re.ASCII)
ATTRIBUTE = re.compile(r"""([^\s/>][^\s/>=]*)(?:\s*=\s*(?:"([^"]*)"|'([^']*)'|([^\s>]*)))?""", re.ASCII)

# Older versions of html.parser miss some of a comment's endings, and so hide the words after them.
COMMENT = re.compile(r"<!--(?:-?>|.*?(?:--!?>|\Z))", re.DOTALL)

# CDATA is text only inside these.
XML_ELEMENTS = ("svg", "math")
CDATA = re.compile(r"<!\[CDATA\[(.*?)(?:]]>|\Z)", re.DOTALL)

REFERENCE = re.compile(r"&(#?[A-Za-z0-9]+[;=]?)")


class Events(HTMLParser):
    """Lists (start, kind, name) for each thing in a page. Each ends where the next one starts."""

    # A "<" in a title or a textarea is text, which older versions of html.parser don't know.
    CDATA_CONTENT_ELEMENTS = (*UNSHOWN_ELEMENTS, "title", "textarea")

    def __init__(self, page):
        super().__init__()
        self.line_starts = [0, *(match.end() for match in re.finditer("\n", page))]
        self.found = []
        self.xml_depth = 0
        self.feed(page)
        self.close()
        if self.rawdata:  # The text of a textarea or a title that's never closed.
            self.handle_data(self.rawdata)
        self.found.append((len(page), None, ""))

    def add(self, kind, name=""):
        line, column = self.getpos()
        self.found.append((self.line_starts[line - 1] + column, kind, name))

    def add_tag(self, kind, name):
        self.add(kind, name)
        # What follows gets no event if it's a script that's never closed.
        self.found.append((self.found[-1][0] + len(self.get_starttag_text()), None, ""))

    def handle_starttag(self, tag, attrs):
        if tag in XML_ELEMENTS:
            self.xml_depth += 1
        self.add_tag(Kind.empty_tag if tag in VOID_ELEMENTS else Kind.start_tag, tag)

    def handle_startendtag(self, tag, attrs):
        self.add_tag(Kind.empty_tag, tag)

    def set_cdata_mode(self, tag, **options):
        # As in a browser, an end tag such as </script x> counts.
        super().set_cdata_mode(tag, **options)
        self.interesting = re.compile(rf"</{tag}(?=[\s/>])", re.ASCII | re.IGNORECASE)

    def parse_endtag(self, start):
        self.clear_cdata_mode()
        if self.rawdata.startswith("</>", start):
            return self.parse_bogus_comment(start)
        return super().parse_endtag(start)

    def handle_endtag(self, tag):
        if tag in XML_ELEMENTS and self.xml_depth > 0:
            self.xml_depth -= 1
        self.add(Kind.end_tag, tag)

    def handle_data(self, data):
        continues_text = self.found and self.found[-1][1] == Kind.word
        if self.cdata_elem not in UNSHOWN_ELEMENTS and not continues_text:
            self.add(Kind.word)

    def parse_comment(self, start, report=True):
        self.add(Kind.comment)
        return COMMENT.match(self.rawdata, start).end()

    def parse_html_declaration(self, start):
        if self.xml_depth > 0 and (match := CDATA.match(self.rawdata, start)):
            self.add("cdata", match[1])
            return match.end()
        if self.rawdata.startswith("<![", start):
            return self.parse_bogus_comment(start)
        return super().parse_html_declaration(start)

    def handle_comment(self, data):
        self.add(Kind.comment)

    def handle_decl(self, decl):
        self.add(Kind.declaration)

    handle_pi = handle_decl


class ByteSpans:
    """Converts spans of characters to spans of UTF-8 bytes. They have to be asked for in order."""

    def __init__(self, page):
        self.page, self.characters, self.bytes = page, 0, 0

    def offset(self, at):
        self.bytes += len(self.page[self.characters:at].encode())
        self.characters = at
        return self.bytes

    def of(self, match):
        return Span(self.offset(match.start()), self.offset(match.end()))


def text_tokens(page, start, end, spans):
    for match in WORD_OR_SPACE.finditer(page, start, end):
        kind = Kind.space if match["space"] else Kind.word
        yield Token(kind, html.unescape(match[0]), spans.of(match), [])


def unescape_attribute(value):
    """In an attribute, a browser decodes only whole names, so "&region=2" doesn't start with "&reg"."""
    return REFERENCE.sub(lambda match: html.unescape(match[0]) if match[1][0] == "#" else html5.get(match[1], match[0]), value)


def attributes_of(page, start, end, spans):
    for match in ATTRIBUTE.finditer(page, TAG_NAME.match(page, start).end(), end):
        value = match[2] or match[3] or match[4] or ""
        yield Attribute(match[1].lower(), unescape_attribute(value), spans.of(match))


def with_pictures_whole(found):
    """Makes one empty tag of each picture that has no words, with all of its tags' attributes."""
    joined, starts = [], []
    for token in found:
        if token.kind == Kind.word:
            starts.clear()
        elif token.kind == Kind.start_tag and token.text in PICTURE_ELEMENTS:
            starts.append(len(joined))
        elif token.kind == Kind.end_tag and starts and joined[starts[-1]].text == token.text:
            parts = joined[starts[-1]:]
            del joined[starts.pop():]
            attributes = [attribute for part in parts for attribute in part.attributes]
            token = Token(Kind.empty_tag, token.text, Span(parts[0].span.start, token.span.end), attributes)
        joined.append(token)
    return joined


def tokens(page):
    spans = ByteSpans(page)
    events = Events(page).found
    found = []
    for (start, kind, name), (end, _, _) in zip(events, events[1:]):
        if kind == Kind.word:
            is_at_byte_order_mark = start == 0 and page.startswith("\ufeff")
            found.extend(text_tokens(page, 1 if is_at_byte_order_mark else start, end, spans))
        elif kind == "cdata":
            span = Span(spans.offset(start), spans.offset(end))
            found.append(Token(Kind.word if name.strip() else Kind.space, name, span, []))
        elif kind is not None:
            first_byte = spans.offset(start)
            has_attributes = kind in (Kind.start_tag, Kind.empty_tag)
            attributes = list(attributes_of(page, start, end, spans)) if has_attributes else []
            found.append(Token(kind, name, Span(first_byte, spans.offset(end)), attributes))
    return with_pictures_whole(found)
