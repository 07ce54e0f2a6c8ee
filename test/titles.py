#!/usr/bin/env python3
"""Compares the built program's drawing order with that of ICU, Unicode's own library."""
import ctypes
import ctypes.util
import json
import os
import random
import re
import sys
import unicodedata

from window import Window

library = ctypes.util.find_library("icuuc")
if not library or not re.search(r"\.so\.\d+", library):
    with open(os.environ["SKIP_FILE"], "w") as file:
        file.write("ICU isn't installed")
    sys.exit(0)

icu = ctypes.CDLL(library)
RIGHT_TO_LEFT, LEFT_TO_RIGHT, MIRRORING = 1, 0, 2
HEBREW = "\u05e2\u05dc"


def function(name, result=ctypes.c_int32):
    found = getattr(icu, name + "_" + library.split(".so.")[1].split(".")[0])
    found.restype = result
    return found


paragraph = ctypes.c_void_p(function("ubidi_open", ctypes.c_void_p)())


def drawn_by_icu(title, direction):
    typed, error = title.encode("utf-16-le"), ctypes.c_int(0)
    units, drawn = len(typed) // 2, ctypes.create_string_buffer(len(typed))
    function("ubidi_setPara")(paragraph, typed, units, direction, None, ctypes.byref(error))
    function("ubidi_writeReordered")(paragraph, drawn, units, MIRRORING, ctypes.byref(error))
    assert error.value <= 0, error
    return drawn.raw.decode("utf-16-le")


def compare(name, titles, direction):
    for start in range(0, len(titles), 100):
        batch, folder = titles[start : start + 100], f"{name} {start}"
        pieces = [{"title": title, "kind": "poem", "length": 1} for title in batch]
        os.mkdir(folder)
        with open(f"{folder}/plan.json", "w") as file:
            json.dump({"press": {}, "pieces": pieces}, file)

        window = Window(folder, 300, 110)

        # A row that isn't all ASCII is sent whole, and every title has a letter that isn't.
        rows = re.split(r"\x1b\[\d+;1H", window.quit().decode())
        cells = [re.sub(r"\x1b\[[0-9;?]*[A-Za-z]", "", row).partition("poem") for row in rows]
        drawn = [page_and_title.split(None, 1)[1].strip() for page_and_title, kind, _ in cells if kind]
        for title, found in zip(batch, drawn[: len(batch)], strict=True):
            assert found == drawn_by_icu(title, direction), ascii((title, found))


def is_sign(char):
    """Leaves out what README.md does, and skin tones, which are part of the character before them."""
    if "\u2160" <= char <= "\u2188":
        return True
    return (
        unicodedata.category(char)[0] in "NPS"
        and unicodedata.bidirectional(char) in ["EN", "ES", "ET", "CS", "ON"]
        and not (unicodedata.name(char).startswith("ARABIC") and unicodedata.bidirectional(char) == "ON")
        and not "\U0001f3fb" <= char <= "\U0001f3ff"
    )


# Each sign is tried in every place where its class makes a difference, and as a bracket.
signs = [chr(code) for code in range(0x110000) if is_sign(chr(code))]
places = "H 5S H S5 H 1S2 H aS H SH a SbM H".replace("H", HEBREW)
compare(
    "signs",
    [
        "".join({"S": sign, "M": chr(function("u_charMirror")(ord(sign)))}.get(char, char) for char in places)
        for sign in signs
    ],
    RIGHT_TO_LEFT,
)

draw = random.Random(1)
tokens = [HEBREW, "ab", " ", " ", *"12²₂Ⅳ½+-−⁻,.:⁄%¥±‰!≤<‹›()[]⟨⟩⁽⁾\u2329\u232a\u3008\u3009"]
for first, direction in [(HEBREW, RIGHT_TO_LEFT), ("caf\u00e9", LEFT_TO_RIGHT)]:
    titles = [first + "".join(draw.choices(tokens, k=draw.randint(1, 14))).rstrip() for _ in range(1500)]
    compare(f"mixed {direction}", titles, direction)
