#!/usr/bin/env python3
"""Lists 500 full trees on the built server, before and after they're released."""
from harness import admin, call, import_tree, running_server, timed


def full_tree():
    """Ten generations of a hundred, from 1680 to 1950. Only the last is hidden."""
    records = []
    for number in range(1000):
        generation, place = divmod(number, 100)
        records += [f"0 @{number}@ INDI\n1 NAME Mary {number} /Tuohy/\n1 NAME Molly /Twohig/\n"]
        records += [f"1 BIRT\n2 DATE {1680 + 30 * generation}\n2 PLAC Feakle, County Clare\n"]
        records += [f"2 SOUR Register of baptisms, p. {number}\n1 NOTE {'n' * 1000}\n"]
        if generation:
            parents = [(generation - 1) * 100 + (place + step) % 100 for step in (0, 1)]
            records += [f"0 FAM\n1 HUSB @{parents[0]}@\n1 WIFE @{parents[1]}@\n1 CHIL @{number}@\n"]
    return "0 HEAD\n" + "".join(records) + "0 TRLR\n"


def check_list(trees, stage):
    with timed(f"list: {len(trees)} {stage} trees"):
        listed = call(admin, "trees/list")
    assert isinstance(listed, list), listed
    rows = [(it["id"], it["people_count"], it["hidden_count"], it["stage"]) for it in listed]
    assert sorted(rows) == [(tree, 1000, 100, stage) for tree in sorted(trees)], rows[:3]


def check():
    file = full_tree()
    trees = [import_tree(file) for _ in range(500)]
    check_list(trees, "unreleased")
    for tree in trees:
        refusal = call(admin, "releases/release", seen={"tree_id": tree, "revision": 1})
        assert not refusal, refusal
    check_list(trees, "released")


with running_server():
    check()
