#!/usr/bin/env python3
"""Runs README.md's commands in order, and checks their output and its quotes from the key."""
import html
import os
import re
import textwrap
from pathlib import Path

from program import pages, run

README = (Path(__file__).resolve().parent.parent / "README.md").read_text()


def check_command(command, shown):
    if command.startswith("ls -1 "):
        assert sorted(os.listdir(command.split()[-1])) == shown.split(), command
    else:
        exit_code = 1 if shown.startswith("foldpunch:") else 0
        assert run(command.removeprefix("tmp/main "), exit_code) == shown, command


def check_quote(shown):
    key = html.unescape(re.sub(r"<.*?>", "", Path("monday/key-1.html").read_text()))
    assert shown.strip() in key, shown


if __name__ == "__main__":
    for block in map(textwrap.dedent, re.findall(r"(?:^    .*\n)+", README, re.M)):
        if block.startswith("$ "):
            for step in block.split("$ ")[1:]:
                check_command(*step.split("\n", 1))
        else:
            check_quote(block)
    assert pages("monday-again") == pages("monday")
