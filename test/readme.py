#!/usr/bin/env python3
"""Runs the examples of README.md in order, and checks that each prints the JSON that it shows."""
import json
import os
import pathlib
import re
import shutil
import subprocess

from client import TOKEN, running_server

SEPARATOR = "--- next example ---"


def examples():
    """Returns each shell block that calls the server, with its output if README.md shows that."""
    readme = (pathlib.Path(__file__).resolve().parent.parent / "README.md").read_text("utf-8")
    section = readme[readme.index("## A first chronology"):]
    found = []
    for language, text in re.findall(r"```(\w+)\n(.*?)```", section, re.DOTALL):
        if language == "sh":
            found.append((text.replace(":8080", f":{os.environ['PORT']}"), None))
        else:
            found[-1] = (found[-1][0], json.loads(text))
    return found


def check_examples():
    commands, shown = zip(*examples())
    printed = subprocess.check_output(
        ["sh", "-ec", f"echo '{SEPARATOR}'\n".join(commands)],
        env={**os.environ, "ADMIN_TOKEN": TOKEN},
        encoding="utf-8",
    )

    for output, expected in zip(printed.split(SEPARATOR), shown, strict=True):
        replies = [json.loads(line) for line in output.splitlines() if line]
        if expected is None:
            assert all(list(reply) == ["id"] for reply in replies), replies
        else:
            assert replies == [expected], replies


if shutil.which("curl") and shutil.which("jq"):
    with running_server():
        check_examples()
else:
    pathlib.Path(os.environ["SKIP_FILE"]).write_text("README.md's examples need curl and jq")
