// A browser signs in with its owner's token, and is given a cookie that stands for it.
import error
import markup
import server/auth
import server/db { Tx }
import server/http { Anyone, NoLimit, SignedIn }
import server/page
import server/verbs { Verbs }
import ./access
import ./pages

pub fn add_routes(edit router: http.Router<Text>) {
  router.read("GET /sign-in", show_form)
  router.with(http.Options { sensitive: true }, group => {
    group.change("POST /sign-in", sign_in, key: :ignored)
  })

  router.with(access.open_to_browsers(), group => {
    group.change("POST /sign-out", sign_out, key: :ignored)
  })
}

// Leads a browser that isn't signed in from a page to the form, before any notice is read. An
// `errors` function won't do, since its redirect of a POST may be sent with the refusal's status.
pub data LeadToForm {}

pub LeadToForm is http.Order<Text> {
  fn answer(self, edit arrived: http.Arrived<Text>, steps: http.OrderSteps<Text>) -> http.Response {
    arrived.require_path()
    route = arrived.require_route()
    is_for_browsers = access.is_open_to_browsers(arrived.pattern(route))
    notice_id = arrived.request().path.split('/').get(2)?.to_int()
    arrived.run(steps, route) catch failure {
      if not (is_for_browsers and access.is_signed_out(failure)) { fail failure }
      http.redirect(form_address(notice_id))
    }
  }
}

// The notice whose page was asked for. Only its number is used, so it can't name another site.
data Wanted is http.Query { notice: Text = "" }

fn form_address(notice_id: Int?) -> Href {
  if notice_id is some(id) { "/sign-in?notice={id}" } else { "/sign-in" }
}

fn landing_address(notice_id: Int?) -> Href {
  if notice_id is some(id) { "/notices/{id}/side-by-side" } else { "/" }
}

fn show_form(_: Anyone, wanted: Wanted) -> http.Response { page.html(200, form(wanted, "")) }

fn form(wanted: Wanted, message: Html) -> Html {
  pages.document(
    "Sign in",
    """
      <h1>Sign in</h1>{message}
      <form method="post" action="{form_address(wanted.notice.to_int())}">
      <label>Your token <input type="password" name="token" required autofocus></label>
      <button>Sign in</button>
      </form>
      """,
  )
}

data Entered is http.Form { token: Text = "" }

// Tokens are random and ADMIN_TOKEN isn't looked at here, so there's nothing to guess.
fn sign_in(
  _: Anyone<NoLimit>,
  edit tx: Tx,
  wanted: Wanted,
  entered: http.Later<Entered>,
) -> http.Response {
  token = entered.read().token catch _ { "" }  // What can't be read is nobody's token.
  cookie = auth.new_token()
  if not access.begin_session(edit tx, token.trim(), cookie.hash) {
    refusal: Html = "<p role=\"alert\">That isn't a valid token for an editor or a reviser.</p>"
    return page.html(403, form(wanted, refusal))
  }

  http.redirect(landing_address(wanted.notice.to_int()))
    .token_cookie(access.session_cookie, cookie, access.session_lifetime.seconds())
}

fn sign_out(caller: SignedIn<Text>, edit tx: Tx) -> http.Response {
  error.found(access.browser_of(caller)).end_session(edit tx)
  http.redirect("/sign-in").cookie(access.session_cookie, "", 0)
}
