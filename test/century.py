"""Builds and times the largest correspondence over a century, for the scripts in this folder."""
import time

from client import add, read_page

LETTERS, YEARS, PAGE, SECONDS = 2000, 100, 100, 10
CENTURY = {"first": 1650, "last": 1650 + YEARS - 1}


def read_in_time(path):
    started = time.monotonic()
    entries = read_page(path, 0)["entries"]
    assert time.monotonic() - started < SECONDS
    return entries


def add_correspondence(title):
    return f"/correspondences/{add('/correspondences', {'title': title, 'years': CENTURY})}"


def add_chain(title, dates):
    """Each letter answers the last. Its place is unknown, so that rules out no calendar."""
    path = add_correspondence(title)
    ids = []
    for date in dates:
        original = {"date": date, "place": "Atlantis"}
        ids.append(add(f"{path}/letters", {"original": original, "notes": {"answers": ids[-1:]}}))
    return path, ids
