"""Prints a tab as Chromium would by default, and reads the colors back from the PDF."""
import base64
import re
import zlib

PAINTING = {"f": "rg", "f*": "rg", "Tj": "rg", "TJ": "rg", "S": "RG"}  # And what sets each's color.


def printed_colors(tab):
    """The color of each shape and run of letters, in the order that they're painted.

    It's None for one that isn't plain and opaque, such as a picture or a gradient.
    """
    # "Background graphics" is off, as it is at first. The paper is long, so nothing is split.
    reply = tab.call("Page.printToPDF", printBackground=False, paperHeight=200, pageRanges="1")
    pdf = base64.b64decode(reply["data"]).decode("latin-1")

    def body(number):
        return re.search(rf"(?s)\n{number} 0 obj\n(.*?)\nendobj", pdf)[1]

    def is_opaque(style):
        settings = body(re.search(rf"{style} (\d+) 0 R", pdf)[1])
        return "/ca 1\n" in settings and "/BM /Normal" in settings

    stream = body(re.search(r"/Contents (\d+) 0 R", pdf)[1]).partition("stream\n")[2]
    words = zlib.decompressobj().decompress(stream.encode("latin-1")).decode("latin-1").split()
    states, colors = [{"rg": 0, "RG": 0, "is_opaque": True}], []
    for at, word in enumerate(words):
        state = states[-1]
        if word == "q":
            states.append(dict(state))
        elif word == "Q":
            states.pop()
        elif word in ("rg", "RG"):
            red, green, blue = [round(float(value) * 255) for value in words[at - 3 : at]]
            state[word] = red << 16 | green << 8 | blue
        elif word == "gs":
            state["is_opaque"] = is_opaque(words[at - 1])
        elif word in PAINTING:
            colors.append(state[PAINTING[word]] if state["is_opaque"] else None)
        elif word in ("Do", "scn", "sh"):
            colors.append(None)
    return colors
