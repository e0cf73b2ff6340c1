#!/usr/bin/env python3
"""Fills a notice to its limits, and sends every kind of change to the built server."""
import random

from serving import ADMIN_TOKEN, call, hire_team, send, with_server

NOTICE = "/notices/1"


def sign_in(token):
    """Returns the headers that a browser sends once it has entered this token."""
    form = {"content-type": "application/x-www-form-urlencoded"}
    send(form, "POST", "/sign-in", "token=" + "x" * 131_000, status=403)
    reply, _ = send(form, "POST", "/sign-in", f"token={token}", status=303)
    return {"cookie": reply.getheader("set-cookie").split(";")[0]}


def run():
    english, french, reviser = hire_team()
    call(english, "POST", "/notices", {"name": "Largest"})

    def add(editor, text, status=None, **place):
        return call(editor, "POST", f"{NOTICE}/paragraphs", {"text": text, **place}, status)

    def act(editor, action, paragraph, status=None, **body):
        path = f"{NOTICE}/paragraphs/{paragraph['id']}/{action}"
        return call(editor, "POST", path, {"version": paragraph["version"], **body}, status)

    def rewrite(paragraph, text, status=None):
        body = {"version": paragraph["version"], "text": text}
        return call(english, "PUT", f"{NOTICE}/paragraphs/{paragraph['id']}", body, status)

    # One-letter words are the most that fit, and repeats make comments the hardest to follow.
    longest = "a " * 9999 + "aa"
    add(english, longest + "a", status=422)
    add(english, "a" + "\u0301\u0323" * 10_000, status=422)
    first = add(english, "a " * 5000 + "x" + " a" * 4999)
    second = add(french, "b", pairing=first["pairing_id"])
    for start in range(1, 2001):
        act(reviser, "comments", first, text="é" * 2000, start=start, end=start + 5000)
    act(reviser, "comments", first, status=422, text="One too many.")
    for _ in range(1946):
        add(english, "c", pairing=first["pairing_id"])
    for _ in range(48):
        last = add(french, longest)

    # These are as much as a request can hold, and it would take seconds to follow the comments.
    mixed = " ".join(random.Random(1).choices("ab", k=65_000))
    for text in ("a " * 65_000, "x a " * 32_000, mixed):
        rewrite(first, text, status=422)

    # Every comment keeps its words here, so all of them have to be compared.
    first = rewrite(first, "a " * 5000 + "x" + " a" * 4998 + " z")
    assert not any(comment["words_changed"] for comment in call(reviser, "GET", NOTICE)["comments"])
    for text in (longest, "b a " * 4999 + "b a", longest):
        first = rewrite(first, text)

    # Each split is in the middle of every comment, which makes the most anchors.
    pieces = []
    for at in (4000, 3500, 3000, 2500):
        halves = act(english, "split", first, at=at)
        first = halves["first"]
        pieces.append(halves["second"])
    add(english, "One too many.", status=422)
    call(french, "DELETE", f"{NOTICE}/paragraphs/{second['id']}?version=1")
    act(english, "split", first, status=422, at=2250)
    for piece in reversed(pieces):
        first = act(english, "join", first, next=piece["id"], next_version=piece["version"])

    call(french, "POST", f"{NOTICE}/pairings/{last['pairing_id']}/move", {"before": first["pairing_id"]})
    act(french, "move", last, pairing=first["pairing_id"])

    pairings = call(reviser, "GET", NOTICE)["pairings"]
    whole = f"{NOTICE}/pairings/{pairings[0]['id']}"
    for pairing in pairings[1:]:
        call(reviser, "POST", f"{whole}/merge", {"next": pairing["id"]})
    version = call(reviser, "GET", NOTICE)["pairings"][0]["version"]
    call(reviser, "POST", f"{whole}/divide", {"version": version, "en": 1, "fr": 1})
    for pairing in call(reviser, "GET", NOTICE)["pairings"]:
        call(reviser, "POST", f"{NOTICE}/pairings/{pairing['id']}/confirm", {"version": pairing["version"]})

    assert b"Ready to publish." in call(reviser, "GET", f"{NOTICE}/side-by-side")
    view = call(reviser, "GET", NOTICE)
    assert len(view["pairings"][0]["en"]["paragraphs"][0]["comments"]) == len(view["comments"]) == 2000
    call(reviser, "POST", f"{NOTICE}/publish", {"revision": view["revision"]})
    edition = call(reviser, "GET", "/published/1")
    assert edition["en"] == [longest] + ["c"] * 1946 and edition["fr"] == [longest] * 48

    browser = sign_in(reviser)
    _, page = send(browser, "GET", f"{NOTICE}/side-by-side")
    assert page.count(b"The words have changed since this comment") == 2000
    call(english, "DELETE", f"{NOTICE}/paragraphs/{first['id']}?version={first['version']}")

    # A full page of each list, with the names that take the most room.
    for _ in range(100):
        call(english, "POST", "/notices", {"name": '"' * 200})
        call(ADMIN_TOKEN, "POST", "/accounts", {"name": "\U0001f600" * 100, "role": "reviser"})
    assert send(browser, "GET", "/")[1].count(b"<li>") == 100
    assert len(call(ADMIN_TOKEN, "GET", "/accounts")["items"]) == 100
    send(browser, "POST", "/sign-out", status=303)
    send(browser, "GET", "/", status=303)


with_server(run)
