#!/usr/bin/env python3
"""Gives the built server as many letters without a year as it allows, over a whole century."""
import time

from client import add, call, read_page, running_server

LETTERS, YEARS, PAGE, SECONDS = 2000, 100, 100, 10
CENTURY = {"first": 1650, "last": 1650 + YEARS - 1}


def read_in_time(path):
    started = time.monotonic()
    entries = read_page(path, 0)["entries"]
    assert time.monotonic() - started < SECONDS
    return entries


def check_chain(day_of, is_possible):
    """Each letter answers the last. Its place is unknown, so both calendars stay open."""
    path = f"/correspondences/{add('/correspondences', {'title': 'Yearless', 'years': CENTURY})}"
    ids = []
    for n in range(LETTERS):
        original = {"date": f"den {day_of(n)}. Mai", "place": "Atlantis"}
        ids.append(add(f"{path}/letters", {"original": original, "notes": {"answers": ids[-1:]}}))

    entries = read_in_time(path)
    assert [entry["letter"]["id"] for entry in entries] == ids[:PAGE]
    assert all(entry["flags"] == [] for entry in entries) == is_possible
    assert all(len(entry["alternatives"]) == 2 * YEARS for entry in entries)


def check_likely_days():
    """Each letter is probably of an earlier year than the last, or else of the same."""
    path = f"/correspondences/{add('/correspondences', {'title': 'Likely', 'years': CENTURY})}"
    original = {"date": "den 2. Junij", "place": "Atlantis"}
    listed = []
    for n in range(LETTERS):
        day = f"{CENTURY['last'] - n * YEARS // LETTERS}-06-02"
        letter = {"original": original, "notes": {"likely_day": day}}
        listed.append((day, add(f"{path}/letters", letter)))

    entries = read_in_time(path)
    assert [entry["letter"]["id"] for entry in entries] == [id for _, id in sorted(listed)[:PAGE]]

    # A likely day that isn't possible doesn't pass a letter that's certainly earlier.
    (_, first), (_, second) = listed[:2]
    call("PATCH", f"/letters/{first}/notes", {"likely_day": "1500-01-01"}, status=204)
    redated = {"date_readings": ["1600"], "likely_day": None}
    call("PATCH", f"/letters/{second}/notes", redated, status=204)
    assert [entry["letter"]["id"] for entry in read_page(path, 0)["entries"][:2]] == [second, first]


def add_chain(title, dates):
    path = f"/correspondences/{add('/correspondences', {'title': title, 'years': CENTURY})}"
    ids = []
    for date in dates:
        original = {"date": f"{date} st. n.", "place": "Atlantis"}
        ids.append(add(f"{path}/letters", {"original": original, "notes": {"answers": ids[-1:]}}))
    return path, ids


def check_waiting_replies():
    """One likely day holds back a whole chain, until it clashes with one at the other end."""
    path, ids = add_chain("Waiting", ["2. Mai"] * (LETTERS - 1))
    other = add(f"{path}/letters", {"original": {"date": "1. Mai 1699", "place": "Atlantis"}})
    call("PATCH", f"/letters/{ids[0]}/notes", {"likely_day": "1702-05-02"}, status=204)
    assert [entry["letter"]["id"] for entry in read_in_time(path)] == [other] + ids[:PAGE - 1]

    call("PATCH", f"/letters/{ids[-1]}/notes", {"likely_day": "1701-05-02"}, status=204)
    [flag] = read_in_time(path)[0]["flags"]
    assert (flag["kind"], flag["letters"]) == ("impossible_likely_day", ids[-1:])


def check_letters_between():
    """The first quarter clashes with the last, because of one letter among the half between."""
    quarter = LETTERS // 4
    between = ["20. Mai"] * (2 * quarter - 1) + ["2. Mai"]
    dates = ["10. Mai 1702"] * quarter + between + ["1. Juni 1702"] * quarter
    path, ids = add_chain("Between", dates)
    for entry in read_in_time(path):
        assert [flag["letters"][1:] for flag in entry["flags"]] == [[ids[dates.index("2. Mai")]]]


def check_namesakes(namesakes):
    """Tries a wording that takes longer to interpret than a request may hold its core."""
    for n in range(namesakes):
        add(f"/places/{add('/places', {'label': f'{n}'})}/names", {"name": "Neustadt"})

    years = f"first_year={CENTURY['first']}&last_year={CENTURY['last']}"
    answer = call("GET", f"/interpretation?date=Mai&place=Neustadt&{years}")
    assert answer.count(b'"calendar":"julian"') == YEARS * namesakes


with running_server():
    check_chain(lambda n: n % 28 + 1, is_possible=True)
    # With the days in reverse, the century soon runs out.
    check_chain(lambda n: 28 - n % 28, is_possible=False)
    check_likely_days()
    check_waiting_replies()
    check_letters_between()
    check_namesakes(1000)
