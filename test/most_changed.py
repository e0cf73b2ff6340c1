#!/usr/bin/env python3
"""Gives one side all the confirmed and present words that fit, with changes all through them."""
from serving import call, hire_team, with_server

NOTICE = "/notices/1"


def spelled(side, left_out):
    return " ".join(run["text"] for run in side["changes"] if run["type"] != left_out)


def run():
    english, french, reviser = hire_team()
    call(english, "POST", "/notices", {"name": "Most changed"})

    def add(editor, text, pairing=None):
        return call(editor, "POST", f"{NOTICE}/paragraphs", {"text": text, "pairing": pairing})

    def remove(editor, paragraph):
        call(editor, "DELETE", f"{NOTICE}/paragraphs/{paragraph['id']}?version={paragraph['version']}")

    def act(action, pairing, status=None, **body):
        call(reviser, "POST", f"{NOTICE}/pairings/{pairing['id']}/{action}", body, status)

    def confirm(pairing, status=None):
        act("confirm", pairing, status, version=pairing["version"])

    def fill(pairing, two_words):
        return [add(english, " ".join([two_words] * 4999), pairing) for _ in range(50)]

    def pairings():
        shown = call(reviser, "GET", NOTICE)["pairings"]
        for side in (each[language] for each in shown for language in ("en", "fr")):
            present = " ".join(paragraph["text"] for paragraph in side["paragraphs"])
            if side["changes"]:
                assert (spelled(side, "added"), spelled(side, "removed")) == (side["confirmed_text"], present)
            else:
                assert side["confirmed_text"] == present
        return shown

    def confirmed_bytes():
        return sum(len(each[language]["confirmed_text"]) for each in pairings() for language in ("en", "fr"))

    # One-letter words are the most that fit, and these two grow the most when they're escaped.
    for _ in range(2):
        written = fill(add(french, "f")["pairing_id"], '" &')
        confirm(pairings()[-1])
        for paragraph in written:
            remove(english, paragraph)

    # A third pairing takes the total to just one byte too many, and then to the limit itself.
    room = 2_000_000 - confirmed_bytes()
    last = add(english, "e" * room, add(french, "f")["pairing_id"])
    confirm(pairings()[-1], status=422)
    remove(english, last)
    last = add(english, "e" * (room - 1), last["pairing_id"])
    confirm(pairings()[-1])
    remove(english, last)
    assert confirmed_bytes() == 2_000_000

    whole, *rest = pairings()
    for each in rest:
        act("merge", whole, next=each["id"])
    assert confirmed_bytes() == 2_000_004

    # Removing every other word makes the most runs.
    written = fill(whole["id"], '" "')
    for start in range(20):
        body = {"version": 1, "text": "Why?", "start": start}
        call(reviser, "POST", f"{NOTICE}/paragraphs/{written[start]['id']}/comments", body)
    [whole] = pairings()
    page = call(reviser, "GET", f"{NOTICE}/side-by-side")
    assert len(whole["en"]["changes"]) == 999_800
    assert page.count(b"<del>") == 499_900 + 1  # The key has one too.

    # The notice would be twice as large as it may be.
    call(english, "POST", f"{NOTICE}/pairings/{whole['id']}/restore", {"version": whole["version"]}, 422)

    # The second half has none of the confirmed paragraphs, so the first gets them all.
    act("divide", whole, version=whole["version"], en=25, fr=1)
    halves = pairings()
    assert [half["en"]["confirmed_text"] for half in halves] == [whole["en"]["confirmed_text"], ""]
    for half in halves:
        confirm(half)
    assert b"<del>" not in call(reviser, "GET", f"{NOTICE}/side-by-side")


with_server(run)
