#!/usr/bin/env python3
"""Splits, joins, restores and divides sides with the most confirmed words and paragraphs that fit.

It takes about five minutes, so the gate leaves it out. After `stet build`, run it with
    DATA=$(mktemp -d) PORT=8090 PROGRAM=tmp/main kit/bin/with-database slow/most_regrouped.py
"""
import os
import random
import sys

sys.path.insert(0, os.path.join(os.path.dirname(__file__), "..", "test"))
from notice import Notice
from serving import hire_team, with_server


def run():
    english, french, reviser = hire_team()
    rng = random.Random(1)

    def drawn():
        return " ".join(rng.choices("ab.", k=9999))

    # Joins give one paragraph nearly all the confirmed words that fit, and a split shares them out.
    notice = Notice(english, "Most regrouped")
    whole = notice.add(english, "a")
    for _ in range(2):
        pairing_id = notice.add(french, "f")["pairing_id"]
        written = [notice.add(english, drawn(), pairing_id) for _ in range(49)]
        notice.confirm(reviser, notice.pairings(reviser)[-1])
        for paragraph in written:
            whole = notice.join(english, whole, notice.rewrite(english, paragraph, "b"))
    confirmed = notice.pairings(reviser)[0]["en"]["confirmed_text"]
    notice.split(english, notice.rewrite(english, whole, drawn()), 5000)
    [pairing] = notice.pairings(reviser)
    assert pairing["en"]["confirmed_text"] == confirmed and len(confirmed) > 1_950_000
    notice.restore(english, pairing, status=422)

    # A side with the most paragraphs is reversed, half removed, restored and divided.
    notice = Notice(english, "Most regrouped")
    pairing_id = notice.add(french, "f")["pairing_id"]
    notice.add(french, "g", pairing_id)
    written = [notice.add(english, f"#{at}", pairing_id) for at in range(1998)]
    notice.confirm(reviser, notice.pairings(reviser)[0])
    for paragraph in written[::2]:
        notice.remove(english, paragraph)
    for paragraph in written[::-2]:
        notice.move(english, paragraph, pairing_id)
    notice.restore(english, notice.pairings(reviser)[0])
    restored = notice.pairings(reviser)[0]["en"]["paragraphs"]
    assert [each["text"] for each in restored] == [f"#{at}" for at in range(1998)]
    assert [each["id"] for each in restored[1::2]] == [each["id"] for each in written[1::2]]
    notice.rewrite(english, restored[999], "x")
    notice.divide(reviser, notice.pairings(reviser)[0], en=999, fr=1)
    assert [len(half["en"]["changes"]) for half in notice.pairings(reviser)] == [0, 3]

    # One join passes over the most confirmed pairings.
    notice = Notice(english, "Most regrouped")
    first = notice.add(french, "f")
    for at in range(1990):
        between = notice.add(french, "f")
        paired = {"id": notice.add(english, f"#{at}", between["pairing_id"])["pairing_id"], "version": 2}
        notice.confirm(reviser, paired)
        notice.remove(french, between)
    notice.join(french, first, notice.add(french, "g"))
    [pairing] = notice.pairings(reviser)
    assert len(pairing["fr"]["confirmed_text"].split()) == 1990 and pairing["en"]["changes"] == []


with_server(run)
