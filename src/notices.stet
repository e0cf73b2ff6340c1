// The routes for notices as a whole.
import error
import json { Json }
import markup
import sql { Row }
import server/db { Page, Tx }
import server/http { Created, SignedIn }
import server/owned
import server/page
import server/row
import server/verbs { Verbs }
import ./access { Editor }
import ./limits
import ./pages
import ./side_by_side
import ./view { View }
import ./words

pub fn add_routes(edit router: http.Router<Text>) {
  router.change("POST /notices", add_notice)
  router.read("GET /notices", list_notices)
  router.with(access.open_to_browsers(), group => group.query("GET /", show_list))
  router.with(limits.for_slow_routes(), slow => {
    slow.query("GET /notices/:id", show_notice)
    slow.with(access.open_to_browsers(), group => {
      group.query("GET /notices/:id/side-by-side", show_page)
    })
  })
}

// A working name. It isn't published, so a notice's title is a paragraph like any other.
type Name = Text where 1 <= it.char_count() <= 200, words.is_readable(it), "needs something to read"

data NewNotice is Json { name: Name }
data Added is Json, Row { id: Int }

fn add_notice(_: Editor, edit tx: Tx, new: NewNotice) -> Created<Added> {
  Created(
    row.required(
      tx.execute_one<Added>(
        "insert into {access.notices()} (name) values ({new.name}) returning id"
      )
    )
  )
}

data Listed is Json, Row { id: Int, name: Text }

fn list_notices(_: SignedIn<Text>, paging: owned.Wanted<100>) -> Page<Listed> {
  db.page<Listed>(access.notices(), "id", paging.page())
}

fn show_notice(_: SignedIn<Text>, edit tx: Tx, id: Int) -> View { View.read(edit tx, id) }

fn show_page(caller: SignedIn<Text>, edit tx: Tx, id: Int) -> http.Response {
  shown = View.read(edit tx, id)
  content = side_by_side.render(shown)
  browser =
    access.browser_of(caller) else return page.html(200, pages.document(shown.name, content))
  pages.signed_in(browser.account_name(edit tx), shown.name, content)
}

fn show_list(caller: SignedIn<Text>, edit tx: Tx, paging: owned.Wanted<100>) -> http.Response {
  browser = error.found(access.browser_of(caller))
  listed = tx.page<Listed>(access.notices(), "id desc", paging.page())
  pages.signed_in(browser.account_name(edit tx), "Notices", render_list(listed))
}

fn render_list(listed: Page<Listed>) -> Html {
  if listed.items.is_empty() { return "<h1>Notices</h1><p>There are no notices yet.</p>" }
  older: Html = if listed.next is some(next) {
    "<p><a href=\"/?after={next}\">Older notices</a></p>"
  } else {
    ""
  }

  "<h1>Notices</h1><ul>{listed.items.map(list_item)}</ul>{older}"
}

fn list_item(listed: Listed) -> Html {
  "<li><a href=\"/notices/{listed.id}/side-by-side\">{listed.name}</a></li>"
}
