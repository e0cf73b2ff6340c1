"""A notice on the built server, with a method for each request about it.

A paragraph or a pairing is passed as the server last gave it. Each method expects `status`, or else
any success.
"""
from serving import call


class Notice:
    def __init__(self, editor, name):
        self.path = f"/notices/{call(editor, 'POST', '/notices', {'name': name})['id']}"

    def view(self, token):
        return call(token, "GET", self.path)

    def pairings(self, token):
        return self.view(token)["pairings"]

    def page(self, token):
        return call(token, "GET", f"{self.path}/side-by-side")

    def publish(self, reviser, revision):
        call(reviser, "POST", f"{self.path}/publish", {"revision": revision})

    def add(self, editor, text, pairing_id=None, status=None):
        return call(editor, "POST", f"{self.path}/paragraphs", {"text": text, "pairing": pairing_id}, status)

    def rewrite(self, editor, paragraph, text, status=None):
        body = {"version": paragraph["version"], "text": text}
        return call(editor, "PUT", f"{self.path}/paragraphs/{paragraph['id']}", body, status)

    def remove(self, editor, paragraph):
        call(editor, "DELETE", f"{self.path}/paragraphs/{paragraph['id']}?version={paragraph['version']}")

    def split(self, editor, paragraph, at, status=None):
        return self._post_as_read(editor, "paragraphs", paragraph, "split", status, at=at)

    def join(self, editor, first, second):
        following = {"next": second["id"], "next_version": second["version"]}
        return self._post_as_read(editor, "paragraphs", first, "join", **following)

    def move(self, editor, paragraph, pairing_id):
        return self._post_as_read(editor, "paragraphs", paragraph, "move", pairing=pairing_id)

    def comment(self, token, paragraph, text, status=None, **span):
        self._post_as_read(token, "paragraphs", paragraph, "comments", status, text=text, **span)

    def restore(self, editor, pairing, status=None):
        self._post_as_read(editor, "pairings", pairing, "restore", status)

    def confirm(self, reviser, pairing, status=None):
        self._post_as_read(reviser, "pairings", pairing, "confirm", status)

    def divide(self, reviser, pairing, en, fr):
        self._post_as_read(reviser, "pairings", pairing, "divide", en=en, fr=fr)

    def merge(self, reviser, pairing_id, next_id):
        call(reviser, "POST", f"{self.path}/pairings/{pairing_id}/merge", {"next": next_id})

    def move_pairing(self, editor, pairing_id, before_id):
        call(editor, "POST", f"{self.path}/pairings/{pairing_id}/move", {"before": before_id})

    def _post_as_read(self, token, kind, seen, action, status=None, **body):
        path = f"{self.path}/{kind}/{seen['id']}/{action}"
        return call(token, "POST", path, {"version": seen["version"], **body}, status)
