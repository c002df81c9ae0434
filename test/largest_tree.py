#!/usr/bin/env python3
"""Fills a tree to its limit on the built server, with every text at its longest, releases it
and corrects it."""
from harness import admin, call, running_server, visitor

SOURCE = "𝔰" * 200


def add(tree, number, parents, year):
    person = {
        "name": f"Tuohy {number} ".ljust(80, "𝔫"),
        "second_name": f"Tuohy Twohig {number} ".ljust(80, "𝔫"),
        "place": "𝔭" * 80,
        "birth": {"earliest": year, "latest": year, "source": SOURCE},
        "notes": "𝔫" * 1000,
    }
    relatives = {"parents": parents, "source": SOURCE}
    return call(admin, "records/add_person", tree_id=tree, relatives=relatives, person=person)


def fill(tree):
    """Adds ten generations of a hundred, from 1680 to 1950. Only the last is hidden."""
    ids = []
    for number in range(1000):
        generation, place = divmod(number, 100)
        couple = (generation - 1) * 100 + place * 7 % 50 * 2
        parents = ids[couple : couple + 2] if generation else []
        ids.append(add(tree, number, parents, 1680 + 30 * generation))
        assert isinstance(ids[-1], int), (number, ids[-1])
    return ids


def shown(tree):
    return {figure["id"] for figure in call(visitor, "gallery/family", id=tree)["chart"]["figures"]}


def correct(tree, person, **parts):
    was = call(admin, "dossier/open", tree_id=tree, person=person)["entry"]["person"]
    now = {**was, **parts}
    call(admin, "records/edit_person", tree_id=tree, id=person, change={"was": was, "now": now})


def correct_birth(tree, person, year):
    correct(tree, person, birth={"earliest": year, "latest": year})


def check():
    tree = call(admin, "trees/start", heading={"title": "The Tuohys"})
    ids = fill(tree)
    assert add(tree, 1000, [], 1900)["message"].startswith("This tree is full.")
    status = call(admin, "publication/status", tree_id=tree)
    assert {figure["id"] for figure in status["kept_hidden"]} == set(ids[900:])
    refusal = call(admin, "releases/release", seen=status["edition"])
    assert not refusal, refusal
    assert len(call(admin, "workbench/open", id=tree)["chart"]["figures"]) == 1000
    assert len(call(visitor, "gallery/family", id=tree)["chart"]["descents"]) == 1600
    assert call(visitor, "gallery/search", text="tuohy")["total"] == 900

    # 700 is a child of 600 and 601, and had 800 and 850 with 701. 800 had children with 801.
    correct_birth(tree, ids[700], 1990)
    left = shown(tree)
    assert not left & {ids[number] for number in (600, 601, 700, 701, 800, 801, 850)}
    assert ids[802] in left
    assert "can't be released" in str(call(admin, "publication/preview", tree_id=tree))
    correct_birth(tree, ids[700], 1890)
    assert shown(tree) == set(ids[:900])

    correct(tree, ids[0], name="Pat Canny")
    correct(tree, ids[1], place="Ayle")
    correct(tree, ids[2], second_name="Pat Twohig")
    assert shown(tree) == set(ids[1:900])
    assert call(visitor, "gallery/search", text="tuohy, 𝔭")["total"] == 898
    assert call(visitor, "gallery/search", text="twohig")["total"] == 898
    assert call(admin, "publication/status", tree_id=tree)["last_release"]["off_show_count"] == 1


with running_server():
    check()
