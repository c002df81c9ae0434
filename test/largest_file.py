#!/usr/bin/env python3
"""Imports the largest GEDCOM files on the built server, and downloads the largest tree."""
import json

from harness import admin, call, import_tree, running_server, timed, upload, visitor

LIMIT = 20_000_000


def look_over(file):
    with timed(f"look_over: {len(file.encode()):,} bytes"):
        return upload("imports/look_over", file)


def filled(start, filler):
    """A file of exactly the limit."""
    room = LIMIT - len(f"0 HEAD\n{start}0 TRLR".encode())
    count, spare = divmod(room, len(filler.encode()))
    return f"0 HEAD\n{start}{filler * count}0 TRLR" + "\n" * spare, count


def exact(level, tag, text):
    return f"{level} {tag} {text}\n{level + 1} _EXACT {json.dumps(text, ensure_ascii=False)}\n"


def longest_texts():
    """Ten generations of a hundred, from 1680 to 1950. Each text is at its limit, and begins with a
    tab, so that a download has to write it twice."""
    name, source, notes = ("\t".ljust(size, "𝔫") for size in (80, 200, 1000))
    records = []
    for number in range(1000):
        generation, place = divmod(number, 100)
        records += [f"0 @{number}@ INDI\n", exact(1, "NAME", name) * 2, exact(1, "NOTE", notes)]
        records += [f"1 BIRT\n2 DATE {1680 + 30 * generation}\n", exact(2, "SOUR", source)]
        records += [exact(2, "PLAC", name), "1 DEAT Y\n", exact(2, "SOUR", source)]
        if generation:
            parents = [(generation - 1) * 100 + (place + step) % 100 for step in (0, 1)]
            records += [f"0 FAM\n1 HUSB @{parents[0]}@\n1 WIFE @{parents[1]}@\n1 CHIL @{number}@\n"]
            records += [f"2 _PARENT @{parent}@\n" + exact(3, "SOUR", source) for parent in parents]
    return "0 HEAD\n" + "".join(records) + "0 TRLR\n"


def check_downloads():
    tree = import_tree(longest_texts())
    file = call(admin, "trees/download", id=tree)
    assert file.count("𝔫") == 2 * (1000 * (3 * 79 + 2 * 199 + 999) + 1800 * 199)
    assert call(admin, "trees/download", id=import_tree(file)) == file

    edition = call(admin, "publication/status", tree_id=tree)["edition"]
    assert not call(admin, "releases/release", seen=edition)
    summary = look_over(call(visitor, "gallery/download", id=tree))
    assert (summary["people_count"], summary["link_count"], summary["warnings"]) == (1000, 1800, [])


def check_imports():
    # The most lines that a file can have.
    file, count = filled("0 INDI\n" * 1000, "1 A\n")
    summary = look_over(file)
    assert summary.get("skipped") == [{"tag": "A", "count": count}], summary
    import_tree(file)
    refusal = upload("imports/confirm", file + "\n", heading={"title": "Over"})
    assert "too large" in refusal["message"]

    # Everyone points to the same huge note and source.
    person = "0 INDI\n1 NOTE @N@\n1 BIRT\n2 SOUR @S@\n"
    start = person * 1000 + f"0 @S@ SOUR\n1 TITL {'s' * 9_000_000}\n0 @N@ NOTE\n"
    assert len(look_over(filled(start, "1 CONT note\n")[0])["warnings"]) == 2000

    # Each link contradicts the births.
    people = "".join(f"0 @{number}@ INDI\n1 BIRT\n2 DATE 1800\n" for number in range(1000))
    links = "".join(f"0 FAM\n1 HUSB @{n}@\n1 CHIL @{n + 1}@\n" for n in range(0, 1000, 2))
    assert look_over(f"0 HEAD\n{people}{links}0 TRLR")["contradiction_count"] == 500
    assert len(call(admin, "trees/list")) == 3


with running_server():
    check_downloads()
    check_imports()
