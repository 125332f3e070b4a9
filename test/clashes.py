#!/usr/bin/env python3
"""Gives the built server as many letters as it allows, half of them between dates that clash."""
from century import LETTERS, add_chain, read_in_time
from client import running_server


def check_letters_between():
    """The first quarter clashes with the last, because of one letter among the half between."""
    quarter = LETTERS // 4
    between = ["20. Mai"] * (2 * quarter - 1) + ["2. Mai"]
    dates = ["10. Mai 1702"] * quarter + between + ["1. Juni 1702"] * quarter
    path, ids = add_chain("Between", [f"{date} st. n." for date in dates])
    for entry in read_in_time(path):
        assert [flag["letters"][1:] for flag in entry["flags"]] == [[ids[dates.index("2. Mai")]]]


with running_server():
    check_letters_between()
