#!/usr/bin/env python3
"""Ends unsaved windows of the built program together, in each way, and looks for their plans."""
import itertools
import os
import pathlib
import shutil
import signal
import time

from window import Window

SAMPLE = pathlib.Path(__file__).parent.parent / "sample"
TITLES = ["Rain", "Dusk", "Dawn"]


def typing(keys):
    return lambda window: os.write(window.keyboard, keys)


def sending(stop):
    return lambda window: window.program.send_signal(stop)


def close_the_terminal(window):
    os.close(window.keyboard)
    window.keyboard = None


# Each step is done to every window, and the next comes a millisecond later.
ENDINGS = {
    "q": [typing(b"q")],
    "Ctrl-C": [typing(b"\x03")],
    "SIGTERM": [sending(signal.SIGTERM)],
    "SIGINT": [sending(signal.SIGINT)],
    "closing": [close_the_terminal],
    "q, then closing": [typing(b"q"), close_the_terminal],
    "q, then SIGTERM": [typing(b"q"), sending(signal.SIGTERM)],
    "Ctrl-C, held down": [typing(b"\x03")] * 3,
}


def each_plan_gets_a_file(folder, titles, steps):
    shutil.copytree(SAMPLE, folder)
    windows = [Window(folder, 80, 24, is_own_terminal=True) for _ in titles]
    plan = folder / "plan.json"
    theirs = plan.read_bytes() + b"\n"
    plan.write_bytes(theirs)
    for window, title in zip(windows, titles):
        window.press(f"a{title}\r", "5,000")

    for step in steps:
        for window in windows:
            step(window)
        time.sleep(0.001)

    for window in windows:
        assert window.program.wait(60) != 0
        if window.keyboard is not None:
            close_the_terminal(window)

    rescued = [file.read_text(encoding="utf-8") for file in folder.glob("unsaved-*.json")]
    added = [[title for title in titles if title in text] for text in rescued]
    assert sorted(added) == sorted([title] for title in titles), (folder, added)
    assert plan.read_bytes() == theirs


for (name, steps), count, attempt in itertools.product(ENDINGS.items(), [2, 3], range(10)):
    each_plan_gets_a_file(pathlib.Path(f"{name} {count} {attempt}"), TITLES[:count], steps)
