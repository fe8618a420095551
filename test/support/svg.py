"""Reads what's on the program's pages."""
import re
import xml.etree.ElementTree as xml

SVG = "{http://www.w3.org/2000/svg}"


def texts(group):
    return ["".join(text.itertext()) for text in group.iter(SVG + "text")]


def numbers(text):
    return [float(number) for number in re.findall(r"-?[\d.]+", text)]


class Pages(list):
    """The parsed pages of a sheet, of a key, or of a set's answers or hints."""

    def __init__(self, files):
        super().__init__(map(xml.fromstring, files))

    def find_all(self, path):
        return [found for page in self for found in page.iterfind(path)]

    def groups(self, kind):
        return self.find_all(f".//{SVG}g[@class='{kind}']")

    def prose(self):
        return " ".join(text for page in self for text in texts(page))

    def table_of_mistakes(self):
        [found] = self.find_all(f".//{SVG}g[{SVG}text='Mistake'][{SVG}line]")
        return found
