#!/usr/bin/env python3
"""Fills a notice to its limits, and sends every kind of change to the built server."""
import random

from notice import Notice
from serving import ADMIN_TOKEN, call, hire_team, send, with_server


def sign_in(token):
    """Returns the headers that a browser sends once it has entered this token."""
    form = {"content-type": "application/x-www-form-urlencoded"}
    send(form, "POST", "/sign-in", "token=" + "x" * 131_000, status=403)
    reply, _ = send(form, "POST", "/sign-in", f"token={token}", status=303)
    return {"cookie": reply.getheader("set-cookie").split(";")[0]}


def run():
    english, french, reviser = hire_team()
    notice = Notice(english, "Largest")

    # One-letter words are the most that fit, and repeats make comments the hardest to follow.
    longest = "a " * 9999 + "aa"
    notice.add(english, longest + "a", status=422)
    notice.add(english, "a" + "\u0301\u0323" * 10_000, status=422)
    first = notice.add(english, "a " * 5000 + "x" + " a" * 4999)
    second = notice.add(french, "b", first["pairing_id"])
    for start in range(1, 2001):
        notice.comment(reviser, first, "é" * 2000, start=start, end=start + 5000)
    notice.comment(reviser, first, "One too many.", status=422)
    for _ in range(1946):
        notice.add(english, "c", first["pairing_id"])
    for _ in range(48):
        last = notice.add(french, longest)

    # These are as much as a request can hold, and it would take seconds to follow the comments.
    mixed = " ".join(random.Random(1).choices("ab", k=65_000))
    for text in ("a " * 65_000, "x a " * 32_000, mixed):
        notice.rewrite(english, first, text, status=422)

    # Every comment keeps its words here, so all of them have to be compared.
    first = notice.rewrite(english, first, "a " * 5000 + "x" + " a" * 4998 + " z")
    assert not any(comment["words_changed"] for comment in notice.view(reviser)["comments"])
    for text in (longest, "b a " * 4999 + "b a", longest):
        first = notice.rewrite(english, first, text)

    # Each split is in the middle of every comment, which makes the most anchors.
    pieces = []
    for at in (4000, 3500, 3000, 2500):
        halves = notice.split(english, first, at)
        first = halves["first"]
        pieces.append(halves["second"])
    notice.add(english, "One too many.", status=422)
    notice.remove(french, second)
    notice.split(english, first, 2250, status=422)
    for piece in reversed(pieces):
        first = notice.join(english, first, piece)

    notice.move_pairing(french, last["pairing_id"], first["pairing_id"])
    notice.move(french, last, first["pairing_id"])

    whole, *rest = notice.pairings(reviser)
    for pairing in rest:
        notice.merge(reviser, whole["id"], pairing["id"])
    notice.divide(reviser, notice.pairings(reviser)[0], en=1, fr=1)
    for pairing in notice.pairings(reviser):
        notice.confirm(reviser, pairing)

    assert b"Ready to publish." in notice.page(reviser)
    view = notice.view(reviser)
    assert len(view["pairings"][0]["en"]["paragraphs"][0]["comments"]) == len(view["comments"]) == 2000
    notice.publish(reviser, view["revision"])
    edition = call(reviser, "GET", "/published/1")
    assert edition["en"] == [longest] + ["c"] * 1946 and edition["fr"] == [longest] * 48

    browser = sign_in(reviser)
    _, page = send(browser, "GET", f"{notice.path}/side-by-side")
    assert page.count(b"The words have changed since this comment") == 2000
    notice.remove(english, first)

    # A full page of each list, with the names that take the most room.
    for _ in range(100):
        Notice(english, '"' * 200)
        call(ADMIN_TOKEN, "POST", "/accounts", {"name": "\U0001f600" * 100, "role": "reviser"})
    assert send(browser, "GET", "/")[1].count(b"<li>") == 100
    assert len(call(ADMIN_TOKEN, "GET", "/accounts")["items"]) == 100
    send(browser, "POST", "/sign-out", status=303)
    send(browser, "GET", "/", status=303)


with_server(run)
