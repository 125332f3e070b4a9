#!/usr/bin/env python3
"""Gives the built server as many letters without a year as it allows, over a whole century."""
import time

from client import add, call, read_page, running_server

LETTERS, YEARS, PAGE, SECONDS = 2000, 100, 100, 10
CENTURY = {"first": 1650, "last": 1650 + YEARS - 1}


def check_chain(day_of, is_possible):
    """Each letter answers the last. Its place is unknown, so both calendars stay open."""
    path = f"/correspondences/{add('/correspondences', {'title': 'Yearless', 'years': CENTURY})}"
    ids = []
    for n in range(LETTERS):
        original = {"date": f"den {day_of(n)}. Mai", "place": "Atlantis"}
        ids.append(add(f"{path}/letters", {"original": original, "notes": {"answers": ids[-1:]}}))

    started = time.monotonic()
    entries = read_page(path, 0)["entries"]
    assert time.monotonic() - started < SECONDS
    assert [entry["letter"]["id"] for entry in entries] == ids[:PAGE]
    assert all(entry["flags"] == [] for entry in entries) == is_possible
    assert all(len(entry["alternatives"]) == 2 * YEARS for entry in entries)


def check_namesakes(namesakes):
    """Tries a wording that takes longer to interpret than a request may hold its core."""
    for n in range(namesakes):
        add(f"/places/{add('/places', {'label': f'{n}'})}/names", {"name": "Neustadt"})

    years = f"first_year={CENTURY['first']}&last_year={CENTURY['last']}"
    answer = call("GET", f"/interpretation?date=Mai&place=Neustadt&{years}")
    assert answer.count(b'"calendar":"julian"') == YEARS * namesakes


with running_server():
    check_chain(lambda n: n % 28 + 1, is_possible=True)
    # With the days in reverse, the century soon runs out.
    check_chain(lambda n: 28 - n % 28, is_possible=False)
    check_namesakes(1000)
