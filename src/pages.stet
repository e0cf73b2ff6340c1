// What the web pages have in common.
import markup

const style: Html = embed "style.html"

pub fn document(title: Str, body: Html) -> Html {
  """
    <!doctype html><html lang="en"><meta charset="utf-8"><title>{title}</title>{style}
    {body}</html>
    """
}
