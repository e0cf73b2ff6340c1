#!/usr/bin/env python3
"""Restores sides that are as large as a notice, with the most comments and paragraphs that fit."""
import random

from serving import call, hire_team, with_server


def run():
    english, french, reviser = hire_team()
    rng = random.Random(1)

    def drawn(at, count=9000):
        """One-letter words are the most that fit, and repeats are the hardest to compare."""
        return f"#{at} " + " ".join(rng.choices("ab.", k=count - 1))

    def start():
        nonlocal notice, pairing
        notice = f"/notices/{call(english, 'POST', '/notices', {'name': 'Most restored'})['id']}"
        pairing = call(french, "POST", f"{notice}/paragraphs", {"text": "f"})["pairing_id"]

    def add(text):
        return call(english, "POST", f"{notice}/paragraphs", {"text": text, "pairing": pairing})

    def act(action, paragraph, **body):
        path = f"{notice}/paragraphs/{paragraph['id']}/{action}"
        return call(english, "POST", path, {"version": paragraph["version"], **body})

    def rewrite(paragraph, text):
        body = {"version": paragraph["version"], "text": text}
        return call(english, "PUT", f"{notice}/paragraphs/{paragraph['id']}", body)

    def shown():
        return call(reviser, "GET", notice)["pairings"][0]

    def confirm():
        call(reviser, "POST", f"{notice}/pairings/{pairing}/confirm", {"version": shown()["version"]})

    def restore(status):
        before = shown()
        call(english, "POST", f"{notice}/pairings/{pairing}/restore", {"version": before["version"]}, status)
        after = shown()
        if status == 422:
            assert after == before
        else:
            present = " ".join(paragraph["text"] for paragraph in after["en"]["paragraphs"])
            assert present == before["en"]["confirmed_text"] and after["en"]["changes"] == []
        return after["en"]["paragraphs"]

    notice = pairing = None

    # Every paragraph has changed all through, and 2,000 comments are on five of them each.
    start()
    first = add(drawn(0, 9999))
    for at in range(2000):
        act("comments", first, text="Why?", start=at % 1000, end=8999 + at // 2)
    written = []
    for at in (8000, 6000, 4000, 2000):
        first, rest = act("split", first, at=at).values()
        written.insert(0, rest)
    written = [rewrite(paragraph, drawn(at)) for at, paragraph in enumerate([first] + written)]
    written += [add(drawn(at)) for at in range(5, 55)]
    confirm()
    confirmed = [(each["id"], each["text"]) for each in shown()["en"]["paragraphs"]]
    for at, paragraph in enumerate(written):
        rewrite(paragraph, drawn(at))
    assert [(each["id"], each["text"]) for each in restore(204)] == confirmed and len(confirmed) == 55

    # Each paragraph would fit, but the notice wouldn't.
    rewrite(restore(204)[-1], "a")
    call(french, "POST", f"{notice}/paragraphs", {"text": "f" * 20_000})
    restore(422)

    # A side's new paragraph may be the notice's 2,000th, but not its 2,001st.
    start()
    only = add("a")
    confirm()
    call(english, "DELETE", f"{notice}/paragraphs/{only['id']}?version=1")
    others = [call(french, "POST", f"{notice}/paragraphs", {"text": "f"}) for _ in range(1999)]
    restore(422)
    call(french, "DELETE", f"{notice}/paragraphs/{others[0]['id']}?version=1")
    assert len(restore(204)) == 1


with_server(run)
