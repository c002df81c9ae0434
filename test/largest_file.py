#!/usr/bin/env python3
"""Imports the largest GEDCOM files on the built server, and downloads the largest tree."""
import json
import os
import subprocess
import sys
import tempfile
import time
import urllib.error
import urllib.request

sys.dont_write_bytecode = True
from largest_tree import URL, admin, call, visitor, wait_for_server

LIMIT = 20_000_000


def send(export, file, **arguments):
    part = '--cut\r\ncontent-disposition: form-data; name="{}"{}\r\n\r\n'
    body = part.format("arguments", "") + json.dumps({"file": 1, **arguments}) + "\r\n"
    body += part.format("file", '; filename="a.ged"') + file + "\r\n--cut--\r\n"
    headers = {"content-type": "multipart/form-data; boundary=cut", "origin": URL}
    request = urllib.request.Request(f"{URL}/_calls/imports/{export}", body.encode(), headers)
    started = time.time()
    try:
        return json.loads(admin.open(request, timeout=60).read())
    except urllib.error.HTTPError as refusal:
        return json.loads(refusal.read())
    finally:
        print(f"{export}: {len(file.encode()):,} bytes in {time.time() - started:.1f} s")


def import_tree(file):
    tree = send("confirm", file, heading={"title": "The Tuohys"})
    assert isinstance(tree, str), tree
    return tree


def filled(start, filler):
    """A file of exactly the limit."""
    room = LIMIT - len(f"0 HEAD\n{start}0 TRLR".encode())
    count, spare = divmod(room, len(filler.encode()))
    return f"0 HEAD\n{start}{filler * count}0 TRLR" + "\n" * spare, count


def exact(level, tag, text):
    return f"{level} {tag} {text}\n{level + 1} _EXACT {json.dumps(text, ensure_ascii=False)}\n"


def longest_texts():
    """Ten generations of a hundred, from 1680 to 1950. Each text is at its limit, and begins with a
    tab, so that a download has to write it twice."""
    name, source, notes = ("\t".ljust(size, "𝔫") for size in (80, 200, 1000))
    records = []
    for number in range(1000):
        generation, place = divmod(number, 100)
        records += [f"0 @{number}@ INDI\n", exact(1, "NAME", name) * 2, exact(1, "NOTE", notes)]
        records += [f"1 BIRT\n2 DATE {1680 + 30 * generation}\n", exact(2, "SOUR", source)]
        records += [exact(2, "PLAC", name), "1 DEAT Y\n", exact(2, "SOUR", source)]
        if generation:
            parents = [(generation - 1) * 100 + (place + step) % 100 for step in (0, 1)]
            records += [f"0 FAM\n1 HUSB @{parents[0]}@\n1 WIFE @{parents[1]}@\n1 CHIL @{number}@\n"]
            records += [f"2 _PARENT @{parent}@\n" + exact(3, "SOUR", source) for parent in parents]
    return "0 HEAD\n" + "".join(records) + "0 TRLR\n"


def check_downloads():
    tree = import_tree(longest_texts())
    file = call(admin, "trees/download", id=tree)
    assert file.count("𝔫") == 2 * (1000 * (3 * 79 + 2 * 199 + 999) + 1800 * 199)
    assert call(admin, "trees/download", id=import_tree(file)) == file

    edition = call(admin, "publication/status", tree_id=tree)["edition"]
    assert not call(admin, "releases/release", seen=edition)
    summary = send("look_over", call(visitor, "gallery/download", id=tree))
    assert (summary["people_count"], summary["link_count"], summary["warnings"]) == (1000, 1800, [])


def check_imports():
    # The most lines that a file can have.
    file, count = filled("0 INDI\n" * 1000, "1 A\n")
    summary = send("look_over", file)
    assert summary.get("skipped") == [{"tag": "A", "count": count}], summary
    import_tree(file)
    assert "too large" in send("confirm", file + "\n", heading={"title": "Over"})["message"]

    # Everyone points to the same huge note and source.
    person = "0 INDI\n1 NOTE @N@\n1 BIRT\n2 SOUR @S@\n"
    start = person * 1000 + f"0 @S@ SOUR\n1 TITL {'s' * 9_000_000}\n0 @N@ NOTE\n"
    assert len(send("look_over", filled(start, "1 CONT note\n")[0])["warnings"]) == 2000

    # Each link contradicts the births.
    people = "".join(f"0 @{number}@ INDI\n1 BIRT\n2 DATE 1800\n" for number in range(1000))
    links = "".join(f"0 FAM\n1 HUSB @{n}@\n1 CHIL @{n + 1}@\n" for n in range(0, 1000, 2))
    assert send("look_over", f"0 HEAD\n{people}{links}0 TRLR")["contradiction_count"] == 500
    assert len(call(admin, "trees/list")) == 3


if __name__ == "__main__":
    settings = {"ADMIN_EMAIL": "admin@example.com", "ADMIN_PASSWORD": "a-long-password"}
    with tempfile.TemporaryDirectory() as folder:
        environment = {**os.environ, **settings, "DATA": f"{folder}/data"}
        server = subprocess.Popen([os.environ["PROGRAM"]], env=environment)
        try:
            wait_for_server()
            call(admin, "account/sign_in", email="admin@example.com", password="a-long-password")
            check_downloads()
            check_imports()
        finally:
            server.terminate()
            server.wait()
