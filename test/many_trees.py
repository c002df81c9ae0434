#!/usr/bin/env python3
"""Lists 500 full trees on the built server, before and after they're released."""
import contextlib
import io
import os
import subprocess
import sys
import tempfile
import time

sys.dont_write_bytecode = True
from largest_file import import_tree
from largest_tree import admin, call, wait_for_server


def full_tree():
    """Ten generations of a hundred, from 1680 to 1950. Only the last is hidden."""
    records = []
    for number in range(1000):
        generation, place = divmod(number, 100)
        records += [f"0 @{number}@ INDI\n1 NAME Mary {number} /Tuohy/\n1 NAME Molly /Twohig/\n"]
        records += [f"1 BIRT\n2 DATE {1680 + 30 * generation}\n2 PLAC Feakle, County Clare\n"]
        records += [f"2 SOUR Register of baptisms, p. {number}\n1 NOTE {'n' * 1000}\n"]
        if generation:
            parents = [(generation - 1) * 100 + (place + step) % 100 for step in (0, 1)]
            records += [f"0 FAM\n1 HUSB @{parents[0]}@\n1 WIFE @{parents[1]}@\n1 CHIL @{number}@\n"]
    return "0 HEAD\n" + "".join(records) + "0 TRLR\n"


def check_list(trees, stage):
    started = time.time()
    listed = call(admin, "trees/list")
    print(f"list: {len(trees)} {stage} trees in {time.time() - started:.1f} s")
    assert isinstance(listed, list), listed
    rows = [(it["id"], it["people_count"], it["hidden_count"], it["stage"]) for it in listed]
    assert sorted(rows) == [(tree, 1000, 100, stage) for tree in sorted(trees)], rows[:3]


def check():
    call(admin, "account/sign_in", email="admin@example.com", password="a-long-password")
    file = full_tree()
    with contextlib.redirect_stdout(io.StringIO()):
        trees = [import_tree(file) for _ in range(500)]
    check_list(trees, "unreleased")
    for tree in trees:
        refusal = call(admin, "releases/release", seen={"tree_id": tree, "revision": 1})
        assert not refusal, refusal
    check_list(trees, "released")


if __name__ == "__main__":
    settings = {"ADMIN_EMAIL": "admin@example.com", "ADMIN_PASSWORD": "a-long-password"}
    with tempfile.TemporaryDirectory() as folder:
        environment = {**os.environ, **settings, "DATA": f"{folder}/data"}
        server = subprocess.Popen([os.environ["PROGRAM"]], env=environment)
        try:
            wait_for_server()
            check()
        finally:
            server.terminate()
            server.wait()
