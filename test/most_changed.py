#!/usr/bin/env python3
"""Gives one side all the confirmed and present words that fit, with changes all through them."""
from notice import Notice
from serving import hire_team, with_server


def spelled(side, left_out):
    return " ".join(run["text"] for run in side["changes"] if run["type"] != left_out)


def run():
    english, french, reviser = hire_team()
    notice = Notice(english, "Most changed")

    def fill(pairing_id, two_words):
        return [notice.add(english, " ".join([two_words] * 4999), pairing_id) for _ in range(50)]

    def checked_pairings():
        shown = notice.pairings(reviser)
        for side in (each[language] for each in shown for language in ("en", "fr")):
            present = " ".join(paragraph["text"] for paragraph in side["paragraphs"])
            if side["changes"]:
                assert (spelled(side, "added"), spelled(side, "removed")) == (side["confirmed_text"], present)
            else:
                assert side["confirmed_text"] == present
        return shown

    def confirmed_bytes():
        sides = (each[language] for each in checked_pairings() for language in ("en", "fr"))
        return sum(len(side["confirmed_text"]) for side in sides)

    # One-letter words are the most that fit, and these two grow the most when they're escaped.
    for _ in range(2):
        written = fill(notice.add(french, "f")["pairing_id"], '" &')
        notice.confirm(reviser, checked_pairings()[-1])
        for paragraph in written:
            notice.remove(english, paragraph)

    # A third pairing takes the total to just one byte too many, and then to the limit itself.
    room = 2_000_000 - confirmed_bytes()
    last = notice.add(english, "e" * room, notice.add(french, "f")["pairing_id"])
    notice.confirm(reviser, checked_pairings()[-1], status=422)
    notice.remove(english, last)
    last = notice.add(english, "e" * (room - 1), last["pairing_id"])
    notice.confirm(reviser, checked_pairings()[-1])
    notice.remove(english, last)
    assert confirmed_bytes() == 2_000_000

    whole, *rest = checked_pairings()
    for each in rest:
        notice.merge(reviser, whole["id"], each["id"])
    assert confirmed_bytes() == 2_000_004

    # Removing every other word makes the most runs.
    written = fill(whole["id"], '" "')
    for start in range(20):
        notice.comment(reviser, written[start], "Why?", start=start)
    [whole] = checked_pairings()
    page = notice.page(reviser)
    assert len(whole["en"]["changes"]) == 999_800
    assert page.count(b"<del>") == 499_900 + 1  # The key has one too.

    # The notice would be twice as large as it may be.
    notice.restore(english, whole, status=422)

    # The second half has none of the confirmed paragraphs, so the first gets them all.
    notice.divide(reviser, whole, en=25, fr=1)
    halves = checked_pairings()
    assert [half["en"]["confirmed_text"] for half in halves] == [whole["en"]["confirmed_text"], ""]
    for half in halves:
        notice.confirm(reviser, half)
    assert b"<del>" not in notice.page(reviser)


with_server(run)
