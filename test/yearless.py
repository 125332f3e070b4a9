#!/usr/bin/env python3
"""Gives the built server as many letters without a year as it allows, over a whole century."""
from century import CENTURY, LETTERS, PAGE, YEARS, add_chain, read_in_time
from client import add, call, running_server


def check_chain(day_of, is_possible):
    path, ids = add_chain("Yearless", [f"den {day_of(n)}. Mai" for n in range(LETTERS)])
    entries = read_in_time(path)
    assert [entry["letter"]["id"] for entry in entries] == ids[:PAGE]
    assert all(entry["flags"] == [] for entry in entries) == is_possible
    assert all(len(entry["alternatives"]) == 2 * YEARS for entry in entries)


def check_namesakes(namesakes):
    """Tries a wording that takes longer to interpret than a request may hold its core."""
    for n in range(namesakes):
        add(f"/places/{add('/places', {'label': f'{n}'})}/names", {"name": "Neustadt"})

    years = f"first_year={CENTURY['first']}&last_year={CENTURY['last']}"
    answer = call("GET", f"/interpretation?date=Mai&place=Neustadt&{years}")
    assert answer.count(b'"calendar":"julian"') == YEARS * namesakes


with running_server():
    check_chain(lambda n: n % 28 + 1, is_possible=True)
    # With the days in reverse, the century soon runs out.
    check_chain(lambda n: 28 - n % 28, is_possible=False)
    check_namesakes(1000)
