#!/usr/bin/env python3
"""Fills a tree to its limit on the built server, with every text at its longest, releases it
and corrects it."""
import http.cookiejar
import json
import os
import subprocess
import tempfile
import time
import urllib.error
import urllib.request

URL = os.environ["URL"]
SOURCE = "𝔰" * 200
visitor = urllib.request.build_opener()
admin = urllib.request.build_opener(urllib.request.HTTPCookieProcessor(http.cookiejar.CookieJar()))


def call(client, export, **arguments):
    headers = {"content-type": "application/json", "origin": URL}
    request = urllib.request.Request(f"{URL}/_calls/{export}", json.dumps(arguments).encode(), headers)
    try:
        return json.loads(client.open(request, timeout=60).read() or "null")
    except urllib.error.HTTPError as refusal:
        return json.loads(refusal.read())


def wait_for_server():
    for _ in range(300):
        try:
            return visitor.open(f"{URL}/healthz")
        except OSError:
            time.sleep(0.1)


def add(tree, number, parents, year):
    person = {
        "name": f"Tuohy {number} ".ljust(80, "𝔫"),
        "second_name": f"Tuohy Twohig {number} ".ljust(80, "𝔫"),
        "place": "𝔭" * 80,
        "birth": {"earliest": year, "latest": year, "source": SOURCE},
        "notes": "𝔫" * 1000,
    }
    relatives = {"parents": parents, "source": SOURCE}
    return call(admin, "records/add_person", tree_id=tree, relatives=relatives, person=person)


def fill(tree):
    """Adds ten generations of a hundred, from 1680 to 1950. Only the last is hidden."""
    ids = []
    for number in range(1000):
        generation, place = divmod(number, 100)
        couple = (generation - 1) * 100 + place * 7 % 50 * 2
        parents = ids[couple : couple + 2] if generation else []
        ids.append(add(tree, number, parents, 1680 + 30 * generation))
        assert isinstance(ids[-1], int), (number, ids[-1])
    return ids


def shown(tree):
    return {figure["id"] for figure in call(visitor, "gallery/family", id=tree)["chart"]["figures"]}


def correct(tree, person, **parts):
    was = call(admin, "dossier/open", tree_id=tree, person=person)["entry"]["person"]
    now = {**was, **parts}
    call(admin, "records/edit_person", tree_id=tree, id=person, change={"was": was, "now": now})


def correct_birth(tree, person, year):
    correct(tree, person, birth={"earliest": year, "latest": year})


def check():
    call(admin, "account/sign_in", email="admin@example.com", password="a-long-password")
    tree = call(admin, "trees/start", heading={"title": "The Tuohys"})
    ids = fill(tree)
    assert add(tree, 1000, [], 1900)["message"].startswith("This tree is full.")
    status = call(admin, "publication/status", tree_id=tree)
    assert {figure["id"] for figure in status["kept_hidden"]} == set(ids[900:])
    refusal = call(admin, "releases/release", seen=status["edition"])
    assert not refusal, refusal
    assert len(call(admin, "workbench/open", id=tree)["chart"]["figures"]) == 1000
    assert len(call(visitor, "gallery/family", id=tree)["chart"]["descents"]) == 1600
    assert call(visitor, "gallery/search", text="tuohy")["total"] == 900

    # 700 is a child of 600 and 601, and had 800 and 850 with 701. 800 had children with 801.
    correct_birth(tree, ids[700], 1990)
    left = shown(tree)
    assert not left & {ids[number] for number in (600, 601, 700, 701, 800, 801, 850)}
    assert ids[802] in left
    assert "can't be released" in str(call(admin, "publication/preview", tree_id=tree))
    correct_birth(tree, ids[700], 1890)
    assert shown(tree) == set(ids[:900])

    correct(tree, ids[0], name="Pat Canny")
    correct(tree, ids[1], place="Ayle")
    correct(tree, ids[2], second_name="Pat Twohig")
    assert shown(tree) == set(ids[1:900])
    assert call(visitor, "gallery/search", text="tuohy, 𝔭")["total"] == 898
    assert call(visitor, "gallery/search", text="twohig")["total"] == 898
    assert call(admin, "publication/status", tree_id=tree)["last_release"]["off_show_count"] == 1


if __name__ == "__main__":
    settings = {"ADMIN_EMAIL": "admin@example.com", "ADMIN_PASSWORD": "a-long-password"}
    with tempfile.TemporaryDirectory() as folder:
        environment = {**os.environ, **settings, "DATA": f"{folder}/data"}
        server = subprocess.Popen([os.environ["PROGRAM"]], env=environment)
        try:
            wait_for_server()
            check()
        finally:
            server.terminate()
            server.wait()
