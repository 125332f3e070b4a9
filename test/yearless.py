#!/usr/bin/env python3
"""Gives the built server as many letters without a year as it allows, over a whole century."""
import time

from client import add, call, read_page, running_server

LETTERS, YEARS, PAGE, SECONDS = 2000, 100, 100, 10
CENTURY = {"first": 1650, "last": 1650 + YEARS - 1}


def check_chain(day_of, is_possible):
    """Each letter answers the last. Its place is unknown, so both calendars stay open."""
    path = f"/correspondences/{add('/correspondences', {'title': 'Yearless', 'years': CENTURY})}"
    ids = []
    for n in range(LETTERS):
        original = {"date": f"den {day_of(n)}. Mai", "place": "Atlantis"}
        ids.append(add(f"{path}/letters", {"original": original, "notes": {"answers": ids[-1:]}}))

    started = time.monotonic()
    entries = read_page(path, 0)["entries"]
    assert time.monotonic() - started < SECONDS
    assert [entry["letter"]["id"] for entry in entries] == ids[:PAGE]
    assert all(entry["flags"] == [] for entry in entries) == is_possible
    assert all(len(entry["alternatives"]) == 2 * YEARS for entry in entries)


def check_likely_days():
    """Each letter is probably of an earlier year than the last, or else of the same."""
    path = f"/correspondences/{add('/correspondences', {'title': 'Likely', 'years': CENTURY})}"
    original = {"date": "den 2. Junij", "place": "Atlantis"}
    listed = []
    for n in range(LETTERS):
        day = f"{CENTURY['last'] - n * YEARS // LETTERS}-06-02"
        letter = {"original": original, "notes": {"likely_day": day}}
        listed.append((day, add(f"{path}/letters", letter)))

    started = time.monotonic()
    entries = read_page(path, 0)["entries"]
    assert time.monotonic() - started < SECONDS
    assert [entry["letter"]["id"] for entry in entries] == [id for _, id in sorted(listed)[:PAGE]]

    # A likely day that isn't possible doesn't pass a letter that's certainly earlier.
    (_, first), (_, second) = listed[:2]
    call("PATCH", f"/letters/{first}/notes", {"likely_day": "1500-01-01"}, status=204)
    redated = {"date_readings": ["1600"], "likely_day": None}
    call("PATCH", f"/letters/{second}/notes", redated, status=204)
    assert [entry["letter"]["id"] for entry in read_page(path, 0)["entries"][:2]] == [second, first]


def check_namesakes(namesakes):
    """Tries a wording that takes longer to interpret than a request may hold its core."""
    for n in range(namesakes):
        add(f"/places/{add('/places', {'label': f'{n}'})}/names", {"name": "Neustadt"})

    years = f"first_year={CENTURY['first']}&last_year={CENTURY['last']}"
    answer = call("GET", f"/interpretation?date=Mai&place=Neustadt&{years}")
    assert answer.count(b'"calendar":"julian"') == YEARS * namesakes


with running_server():
    check_chain(lambda n: n % 28 + 1, is_possible=True)
    # With the days in reverse, the century soon runs out.
    check_chain(lambda n: 28 - n % 28, is_possible=False)
    check_likely_days()
    check_namesakes(1000)
