#!/usr/bin/env python3
"""Splits, joins, restores and divides sides with the most confirmed words and paragraphs that fit.

It takes about five minutes, so the gate leaves it out. After `stet build`, run it with
    DATA=$(mktemp -d) PORT=8090 PROGRAM=tmp/main kit/bin/with-database slow/most_regrouped.py
"""
import os
import random
import sys

sys.path.insert(0, os.path.join(os.path.dirname(__file__), "..", "test"))
from serving import call, hire_team, with_server


def run():
    english, french, reviser = hire_team()
    rng = random.Random(1)

    def drawn():
        return " ".join(rng.choices("ab.", k=9999))

    def start():
        return f"/notices/{call(english, 'POST', '/notices', {'name': 'Most regrouped'})['id']}"

    def add(editor, text, pairing=None):
        return call(editor, "POST", f"{notice}/paragraphs", {"text": text, "pairing": pairing})

    def edit(method, paragraph, action="", editor=english, **body):
        path = f"{notice}/paragraphs/{paragraph['id']}{action}"
        return call(editor, method, path, {"version": paragraph["version"], **body})

    def join(first, second, editor=english):
        return edit("POST", first, "/join", editor, next=second["id"], next_version=second["version"])

    def pairings():
        return call(reviser, "GET", notice)["pairings"]

    def act(token, action, pairing, status=None, **body):
        path = f"{notice}/pairings/{pairing['id']}/{action}"
        call(token, "POST", path, {"version": pairing["version"], **body}, status)

    # Joins give one paragraph nearly all the confirmed words that fit, and a split shares them out.
    notice = start()
    whole = add(english, "a")
    for _ in range(2):
        pairing = add(french, "f")["pairing_id"]
        written = [add(english, drawn(), pairing) for _ in range(49)]
        act(reviser, "confirm", pairings()[-1])
        for paragraph in written:
            whole = join(whole, edit("PUT", paragraph, text="b"))
    confirmed = pairings()[0]["en"]["confirmed_text"]
    edit("POST", edit("PUT", whole, text=drawn()), "/split", at=5000)
    [pairing] = pairings()
    assert pairing["en"]["confirmed_text"] == confirmed and len(confirmed) > 1_950_000
    act(english, "restore", pairing, 422)

    # A side with the most paragraphs is reversed, half removed, restored and divided.
    notice = start()
    pairing = add(french, "f")["pairing_id"]
    add(french, "g", pairing)
    written = [add(english, f"#{at}", pairing) for at in range(1998)]
    act(reviser, "confirm", pairings()[0])
    for paragraph in written[::2]:
        call(english, "DELETE", f"{notice}/paragraphs/{paragraph['id']}?version=1")
    for paragraph in written[::-2]:
        edit("POST", paragraph, "/move", pairing=pairing)
    act(english, "restore", pairings()[0])
    restored = pairings()[0]["en"]["paragraphs"]
    assert [each["text"] for each in restored] == [f"#{at}" for at in range(1998)]
    assert [each["id"] for each in restored[1::2]] == [each["id"] for each in written[1::2]]
    edit("PUT", restored[999], text="x")
    act(reviser, "divide", pairings()[0], en=999, fr=1)
    assert [len(half["en"]["changes"]) for half in pairings()] == [0, 3]

    # One join passes over the most confirmed pairings.
    notice = start()
    first = add(french, "f")
    for at in range(1990):
        between = add(french, "f")
        paired = {"id": add(english, f"#{at}", between["pairing_id"])["pairing_id"], "version": 2}
        act(reviser, "confirm", paired)
        call(french, "DELETE", f"{notice}/paragraphs/{between['id']}?version=1")
    join(first, add(french, "g"), french)
    [pairing] = pairings()
    assert len(pairing["fr"]["confirmed_text"].split()) == 1990 and pairing["en"]["changes"] == []


with_server(run)
