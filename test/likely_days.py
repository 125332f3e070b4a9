#!/usr/bin/env python3
"""Gives the built server as many letters as it allows, to be listed by likely days."""
from century import CENTURY, LETTERS, PAGE, YEARS, add_chain, add_correspondence, read_in_time
from client import add, call, read_page, running_server


def check_likely_days():
    """Each letter is probably of an earlier year than the last, or else of the same."""
    path = add_correspondence("Likely")
    original = {"date": "den 2. Junij", "place": "Atlantis"}
    listed = []
    for n in range(LETTERS):
        day = f"{CENTURY['last'] - n * YEARS // LETTERS}-06-02"
        letter = {"original": original, "notes": {"likely_day": day}}
        listed.append((day, add(f"{path}/letters", letter)))

    entries = read_in_time(path)
    assert [entry["letter"]["id"] for entry in entries] == [id for _, id in sorted(listed)[:PAGE]]

    # A likely day that isn't possible doesn't pass a letter that's certainly earlier.
    (_, first), (_, second) = listed[:2]
    call("PATCH", f"/letters/{first}/notes", {"likely_day": "1500-01-01"}, status=204)
    redated = {"date_readings": ["1600"], "likely_day": None}
    call("PATCH", f"/letters/{second}/notes", redated, status=204)
    assert [entry["letter"]["id"] for entry in read_page(path, 0)["entries"][:2]] == [second, first]


def check_waiting_replies():
    """One likely day holds back a whole chain, until it conflicts with one at the other end."""
    path, ids = add_chain("Waiting", ["2. Mai st. n."] * (LETTERS - 1))
    other = add(f"{path}/letters", {"original": {"date": "1. Mai 1699", "place": "Atlantis"}})
    call("PATCH", f"/letters/{ids[0]}/notes", {"likely_day": "1702-05-02"}, status=204)
    assert [entry["letter"]["id"] for entry in read_in_time(path)] == [other] + ids[:PAGE - 1]

    call("PATCH", f"/letters/{ids[-1]}/notes", {"likely_day": "1701-05-02"}, status=204)
    [flag] = read_in_time(path)[0]["flags"]
    assert (flag["kind"], flag["letters"]) == ("impossible_likely_day", ids[-1:])


with running_server():
    check_likely_days()
    check_waiting_replies()
