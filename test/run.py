#!/usr/bin/env python3
"""Types into the built program, and checks what it writes."""
import collections
import csv
import json
import os

from window import Window


def page_list(folder):
    with open(f"{folder}/pages.csv", encoding="utf-8-sig", newline="") as file:
        return list(csv.DictReader(file))


def a_new_issue_is_entered_reopened_and_exported():
    title = "\u05d2\u05e9\u05dd"
    window = Window("spring")
    fields = {"title": title, "kind": "", "length": "2", "color": " "}
    window.press("a" + "\t".join(fields.values()) + "\r", "1B")
    window.quit()

    window = Window("spring")
    window.press("x", "Wrote")
    window.quit()
    rows = page_list("spring")
    assert [row["Title"] for row in rows] == ["", title, title] + [""] * 13, rows
    assert [row["Side ink"] for row in rows[:4]] == ["mono", "color", "color", "mono"], rows


def a_huge_issue_can_be_edited():
    """It has the longest piece and the highest pin that are allowed, and 2,000 other pieces."""
    pieces = [
        {"title": f"Piece {n}", "kind": "essay", "length": n % 5 + 1, "is_color": n % 97 == 0}
        for n in range(2000)
    ]
    pieces += [
        {"title": "Longest", "kind": "essay", "length": 9999},
        {"title": "Last pin", "kind": "ad", "length": 9999, "pin": 9999},
    ]
    os.mkdir("huge")
    with open("huge/plan.json", "w") as file:
        json.dump({"press": {"section_size": 32}, "pieces": pieces}, file)

    window = Window("huge")
    window.press("m", "Moving")
    window.press("\x1b[B\r", "export")
    window.press("\t", "mono")
    window.press("x", "Wrote")
    window.quit()
    rows = page_list("huge")
    assert len(rows) % 32 == 0 and rows[1]["Title"] == "Piece 1"
    assert [row["Title"] for row in rows[9997:9999]] == ["Longest", "Last pin"]
    assert sum(row["Title"] == "Longest" for row in rows) == 9999

    window = Window("huge")
    window.press("\x1b[Fp", "Pin preview")
    window.press("\r", "PAGE LIST OUT OF DATE")
    window.quit(is_list_stale=True)
    assert page_list("huge") == rows


def a_huge_issue_of_shared_pages_can_be_edited():
    """The longest essay runs around 2,000 quarter-page pins, and 2,000 short pieces follow it."""
    pieces = [{"title": "Longest", "kind": "essay", "length": 9998.75}]
    pieces += [{"title": f"Poem {n}", "kind": "poem", "length": (n % 3 + 1) / 4} for n in range(2000)]
    pieces += [{"title": f"Ad {n}", "kind": "ad", "length": 0.25, "pin": n // 2 * 9 + 1} for n in range(2000)]
    pieces += [{"title": "Last pin", "kind": "ad", "length": 9998.75, "pin": 9999}]
    os.mkdir("shared")
    with open("shared/plan.json", "w") as file:
        json.dump({"press": {"section_size": 32}, "pieces": pieces}, file)

    window = Window("shared")
    window.press("g", "358\u00bd unfilled")
    window.press("\x1b[F", "Poem 1999")
    window.press("m", "Moving")
    window.press("\x1b[A\r", "export")
    window.press("x", "Wrote")
    window.quit()

    pages, lengths = collections.Counter(), collections.Counter()
    for row in page_list("shared"):
        pages[row["Page"]] += float(row["Share"])
        lengths[row["Title"]] += float(row["Share"])
    assert len(pages) % 32 == 0 and set(pages.values()) == {1}
    assert lengths["Longest"] == 9999
    assert all(lengths[piece["title"]] == piece["length"] for piece in pieces[1:])


def the_longest_piece_follows_the_end_of_a_huge_issue():
    """It comes after 2,000 others and the highest pin, and overlaps the pages that it leaves."""
    pieces = [{"title": f"Piece {n}", "kind": "essay", "length": n % 5 + 1} for n in range(2000)]
    pieces += [
        {"title": "Last pin", "kind": "ad", "length": 9999, "pin": 9999},
        {"title": "Back", "kind": "ad", "length": 9998.75, "promises": ["back_cover"]},
    ]
    os.mkdir("back")
    with open("back/plan.json", "w") as file:
        json.dump({"press": {"section_size": 32}, "pieces": pieces}, file)

    window = Window("back")
    window.press("\x1b[F", "20018-30016")
    window.press("m", "Moving")
    window.press("\x1b[H", "Breaks")
    window.press("q", "export")
    window.press("gx", "Wrote")
    window.quit()
    rows = page_list("back")
    assert [int(row["Page"]) for row in rows if row["Title"] == "Back"] == list(range(20018, 30017))
    assert rows[-1]["Title"] == "Back" and rows[20016]["Kind"] == "unfilled"


def a_pipe_in_place_of_the_list_does_not_freeze_the_screen():
    os.mkdir("piped")
    os.mkfifo("piped/pages.csv")
    Window("piped").quit(is_list_stale=True)


a_new_issue_is_entered_reopened_and_exported()
a_huge_issue_can_be_edited()
a_huge_issue_of_shared_pages_can_be_edited()
the_longest_piece_follows_the_end_of_a_huge_issue()
a_pipe_in_place_of_the_list_does_not_freeze_the_screen()
