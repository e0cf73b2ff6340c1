// What the web pages have in common.
import markup
import server/http
import server/page

const style: Html = embed "style.html"

pub fn document(title: Str, body: Html) -> Html {
  """
    <!doctype html><html lang="en"><meta charset="utf-8"><title>{title}</title>{style}
    {body}</html>
    """
}

// A page for a browser that's signed in. It isn't stored, so Back can't show it once that has
// ended.
pub fn signed_in(account_name: Str, title: Str, content: Html) -> http.Response {
  whole = document(title, """
    <header><a href="/">All notices</a><span>Signed in as <b>{account_name}</b></span>
    <form method="post" action="/sign-out"><button>Sign out</button></form></header>
    {content}
    """)

  page.html(200, whole).header("cache-control", "no-store")
}
