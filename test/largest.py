#!/usr/bin/env python3
"""Gives the built server the largest correspondence that it allows, and checks the chronology."""
from client import add, call, read_page, running_server

LETTERS, READINGS, REFERENCES, WORDING, PAGE = 2000, 5, 20, 200, 100


def add_towns(namesakes):
    switch = {"last_julian": "1700-02-18", "first_gregorian": "1700-03-01"}
    saxony = add("/territories", {"name": "Saxony", "switch": switch})
    names = [f"Town {n}".ljust(WORDING, "ü") for n in range(READINGS)]
    for n, name in enumerate(names * namesakes):
        place = add("/places", {"label": f"Place {n}".ljust(WORDING, "ü")})
        add(f"/places/{place}/names", {"name": name})
        add(f"/places/{place}/control", {"territory_id": saxony})
    return names


def check_exchange(towns, year_of, is_possible):
    path = f"/correspondences/{add('/correspondences', {'title': 'Largest'})}"
    ids = []
    for n in range(LETTERS):
        dates = [f"{day + 1}. Mai {year_of(n)}".ljust(WORDING, ",") for day in range(READINGS)]
        letter = {
            "original": {"date": dates[0], "place": towns[0]},
            "notes": {
                "date_readings": dates,
                "place_readings": towns,
                "answers": ids[-REFERENCES:],
                "mentions": ids[-2 * REFERENCES:-REFERENCES],
            },
        }
        ids.append(add(f"{path}/letters", letter))
    call("POST", f"{path}/letters", letter, status=409)

    # Each page works the whole chronology out, so the first and the last will do.
    for offset in (0, LETTERS - PAGE):
        entries = read_page(path, offset)["entries"]
        assert [entry["letter"]["id"] for entry in entries] == ids[offset:offset + PAGE]
        assert all((entry["flags"] == []) == is_possible for entry in entries)
    return path, ids


def check_circle(path, ids):
    """Makes each half a circle, so that every letter of the second follows all of the first."""
    half = LETTERS // 2
    for circle in (ids[:half], ids[half:]):
        call("PATCH", f"/letters/{circle[0]}/notes", {"mentions": [circle[-1]]}, status=204)

    offset = half - PAGE // 2
    page = read_page(path, offset)
    assert page["entries"] == []
    assert [entry["letter"]["id"] for entry in page["unplaced"]] == ids[offset:offset + PAGE]
    assert all([flag["kind"] for flag in each["flags"]] == ["circular"] for each in page["unplaced"])


def check_namesakes(namesakes):
    """Asks for a page that takes longer to turn into JSON than a request may hold its core."""
    names = [f"Neustadt {n}" for n in range(READINGS)]
    for n, name in enumerate(names * namesakes):
        add(f"/places/{add('/places', {'label': f'{n}'})}/names", {"name": name})

    path = f"/correspondences/{add('/correspondences', {'title': 'Namesakes'})}"
    notes = {"date_readings": [f"{1690 + n}" for n in range(READINGS)], "place_readings": names}
    for _ in range(PAGE):
        add(f"{path}/letters", {"original": {"date": "", "place": ""}, "notes": notes})

    page = call("GET", f"{path}/chronology")
    assert page.count(b'"calendar":"julian"') == PAGE * READINGS * READINGS * namesakes


with running_server():
    towns = add_towns(namesakes=8)
    path, ids = check_exchange(towns, lambda n: 1000 + n, is_possible=True)
    check_circle(path, ids)
    check_exchange(towns, lambda n: 3000 - n, is_possible=False)
    check_namesakes(100)
