#!/usr/bin/env python3
"""Restores sides that are as large as a notice, with the most comments and paragraphs that fit."""
import random

from notice import Notice
from serving import hire_team, with_server


def run():
    english, french, reviser = hire_team()
    rng = random.Random(1)

    def drawn(at, count=9000):
        """One-letter words are the most that fit, and repeats are the hardest to compare."""
        return f"#{at} " + " ".join(rng.choices("ab.", k=count - 1))

    def start():
        """Returns a new notice, and the id of its one pairing."""
        made = Notice(english, "Most restored")
        return made, made.add(french, "f")["pairing_id"]

    def shown():
        return notice.pairings(reviser)[0]

    def checked_restore(status):
        before = shown()
        notice.restore(english, before, status)
        after = shown()
        if status == 422:
            assert after == before
        else:
            present = " ".join(paragraph["text"] for paragraph in after["en"]["paragraphs"])
            assert present == before["en"]["confirmed_text"] and after["en"]["changes"] == []
        return after["en"]["paragraphs"]

    # Every paragraph has changed all through, and 2,000 comments are on five of them each.
    notice, pairing_id = start()
    first = notice.add(english, drawn(0, 9999), pairing_id)
    for at in range(2000):
        notice.comment(english, first, "Why?", start=at % 1000, end=8999 + at // 2)
    written = []
    for at in (8000, 6000, 4000, 2000):
        first, rest = notice.split(english, first, at).values()
        written.insert(0, rest)
    written = [notice.rewrite(english, paragraph, drawn(at)) for at, paragraph in enumerate([first] + written)]
    written += [notice.add(english, drawn(at), pairing_id) for at in range(5, 55)]
    notice.confirm(reviser, shown())
    confirmed = [(each["id"], each["text"]) for each in shown()["en"]["paragraphs"]]
    for at, paragraph in enumerate(written):
        notice.rewrite(english, paragraph, drawn(at))
    assert len(confirmed) == 55
    assert [(each["id"], each["text"]) for each in checked_restore(204)] == confirmed

    # Each paragraph would fit, but the notice wouldn't.
    notice.rewrite(english, checked_restore(204)[-1], "a")
    notice.add(french, "f" * 20_000)
    checked_restore(422)

    # A side's new paragraph may be the notice's 2,000th, but not its 2,001st.
    notice, pairing_id = start()
    only = notice.add(english, "a", pairing_id)
    notice.confirm(reviser, shown())
    notice.remove(english, only)
    others = [notice.add(french, "f") for _ in range(1999)]
    checked_restore(422)
    notice.remove(french, others[0])
    assert len(checked_restore(204)) == 1


with_server(run)
