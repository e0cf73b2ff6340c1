// Who is calling, and which rows they may reach. A statement takes each table from one of these
// functions.

import error
import json { Json }
import keys
import sha256
import sql { Row }
import server/auth
import server/db { Tx }
import server/http { SignedIn, Staff }
import server/row
import server/tables
import server/verbs { NoDatabase }
import ./language { Language }

// ## Callers

// The library knows a role by its position, and counts the last one as staff. An account's role
// never changes, so nobody can confirm words that they wrote.
pub type Role = english_editor | french_editor | reviser | admin
pub Role is Json
pub Role is Row

// The first migration adds this account.
const admin_id = 1

data TokenOwner is Row { id: Int, role: Role }

// The admin's token is a setting. Every other is stored, as its hash.
pub fn sign_in(request: http.SignInRequest, admin_token: keys.Key) -> auth.SignIn<Text> {
  if not has_authorization(request) { return sign_in_browser(request) }

  proof = auth.verify_key("ADMIN_TOKEN", request.bearer(), admin_token) catch e {
    return auth.key_unavailable(e)
  }

  if proof is not none {
    return auth.by_proof_lookup(proof, _ => :found("{admin_id}", Int(Role.admin)))
  }

  auth.by_hash(request.bearer(), hash => {
    owner = Accounts.whole().find_by_token<TokenOwner>("token_hash", hash) else return :unknown
    :found("{owner.id}", Int(owner.role))
  })
}

// A header that's malformed or repeated counts too.
fn has_authorization(request: http.SignInRequest) -> Bool {
  sent = request.credential("authorization") catch _ { return true }
  sent is not none or request.bearer() is not none
}

// Someone who may change a notice's paragraphs in one language.
pub check Editor { pub language: Language }

pub Editor is verbs.Caller<Text> {
  checks = ["editor"]

  fn admit(take by: SignedIn<Text>, _: (), edit _tx: NoDatabase) -> Editor {
    match Role.all[by.role] {
      :english_editor => Editor { language: :en }
      :french_editor => Editor { language: :fr }
      :reviser | :admin => fail error.forbidden("only an editor may do that")
    }
  }
}

pub check Reviser { pub account_id: Int }

pub Reviser is verbs.Caller<Text> {
  checks = ["reviser"]

  fn admit(take by: SignedIn<Text>, _: (), edit _tx: NoDatabase) -> Reviser {
    if Role.all[by.role] != :reviser { fail error.forbidden("only a reviser may do that") }
    Reviser { account_id: account_id(by) }
  }
}

pub fn account_id(caller: SignedIn<Text>) -> Int {
  caller.id.cut('/').0.to_int() else panic("sign_in begins an id with the account's number")
}

// ## Browsers

// Programs on one host share their cookies, whatever their ports, so the name is this one's own.
pub const session_cookie: Str = "paired_session"

pub const session_lifetime = 12h

// Only the routes that are added with these options accept a browser's cookie. Others answer 401.
// Add each such route to `is_open_to_browsers` too, or a browser that's signed out gets a bare 401
// from it, and not the form.
pub fn open_to_browsers() -> http.Options { http.Options { caller_kinds: ["_", "browser"] } }

// The same routes again, for sessions.LeadToForm, since the library doesn't tell it their options.
pub fn is_open_to_browsers(pattern: Str) -> Bool {
  pattern is "/" | "/notices/:id/side-by-side" | "/sign-out"
}

data SessionOwner is Row { session_id: Int, account_id: Int, role: Role }

// A session keeps the hash of the token that began it, and counts only while an account has that
// token. So it ends with the token, even if that's replaced while the browser is signing in.
fn sign_in_browser(request: http.SignInRequest) -> auth.SignIn<Text> {
  found = auth.by_hash(request.cookie(session_cookie), hash => {
    owner = db.one<SessionOwner>("""
      select session.id as session_id, account.id as account_id, account.role
      from {Sessions.rows()}
      join {Accounts.rows()} on account.token_hash = session.token_hash
      where session.cookie_hash = {hash} and session.began_at > now() - {session_lifetime}
      """)
      else return :unknown
    :found("{owner.account_id}/{owner.session_id}", Int(owner.role))
  })

  if found is :unknown { return auth.bad_with_reason("signed_out") }
  auth.restrict_to_routes_of_kind("browser", found)
}

pub type Browser { account_id: Int, session_id: Int }

// Returns none for a caller who sent a bearer token, whose id has no session after the account.
pub fn browser_of(caller: SignedIn<Text>) -> Browser? {
  session_id = try caller.id.cut('/').1?.to_int()
  Browser { account_id: account_id(caller), session_id }
}

pub fn Browser.account_name(self, edit tx: Tx) -> Text {
  row.required(tx.one<Text>("select name from {Accounts.rows()} where id = {@account_id}"))
}

pub fn Browser.end_session(self, edit tx: Tx) {
  tx.execute("delete from {Sessions.rows()} where id = {@session_id}")
}

// Whether a request was refused for having neither an Authorization header nor a live session.
pub fn is_signed_out(failure: error.Error) -> Bool {
  failure.cause is :sign_in_refused("signed_out")
}

// Returns false, and begins nothing, unless the token is an editor's or a reviser's.
pub fn begin_session(edit tx: Tx, token: Str, cookie_hash: [u8; 32]) -> Bool {
  token_hash = sha256.sha256(token)
  role = tx.one<Role>("select role from {Accounts.rows()} where token_hash = {token_hash}")
  if role is not some(:english_editor | :french_editor | :reviser) { return false }

  tx.execute(
    "insert into {Sessions.rows()} (cookie_hash, token_hash) values ({cookie_hash}, {token_hash})"
  )
  true
}

// ## Tables
// Everyone who's signed in works for the same publisher, so notices have no owner.

pub type Accounts {}
Accounts is tables.Shared { name = "account" }

pub fn accounts(admin: Staff<Text>) -> sql.Writable<Accounts, sql.Everyone> {
  Accounts.whole().for_staff(admin)
}

// An account whose token is to change. No statement can change the one that's a setting.
pub fn token_holder(admin: Staff<Text>, id: Int) -> sql.Writable<Accounts, sql.Everyone> {
  if id == admin_id {
    fail error.conflict("that account's token is ADMIN_TOKEN, so change the setting and restart")
  }

  accounts(admin).where("id = {id}")
}

pub data AccountSummary is Json, Row { id: Int, name: Text, role: Role, has_token: Bool }

pub fn account_summaries(admin: Staff<Text>) -> sql.Rows<AccountSummary> {
  "select id, name, role, id = {admin_id} or token_hash is not null as has_token from {accounts(admin)}"
}

pub data AccountName is Row { id: Int, name: Text }

pub fn account_names() -> sql.Rows<AccountName> { "select id, name from {Accounts.rows()}" }

type Sessions {}
Sessions is tables.Shared { name = "session" }

pub type Notices {}
Notices is tables.Shared { name = "notice" }

pub fn notices() -> sql.Writable<Notices, sql.Everyone> { Notices.rows() }

pub type Pairings {}
Pairings is tables.Shared { name = "pairing" }

pub fn pairings(notice_id: Int) -> sql.Writable<Pairings, sql.Everyone> {
  Pairings.rows().where("notice_id = {notice_id}")
}

pub type Paragraphs {}
Paragraphs is tables.Shared { name = "paragraph" }

pub fn paragraphs(notice_id: Int) -> sql.Writable<Paragraphs, sql.Everyone> {
  Paragraphs.rows().where("notice_id = {notice_id}")
}

pub type Anchors {}
Anchors is tables.Shared { name = "anchor" }

pub fn anchors(notice_id: Int) -> sql.Writable<Anchors, sql.Everyone> {
  Anchors.rows().where("notice_id = {notice_id}")
}

pub type Comments {}
Comments is tables.Shared { name = "comment" }

pub fn comments(notice_id: Int) -> sql.Writable<Comments, sql.Everyone> {
  Comments.rows().where("notice_id = {notice_id}")
}

pub type Editions {}
Editions is tables.Shared { name = "edition" }

pub fn editions(notice_id: Int) -> sql.Writable<Editions, sql.Everyone> {
  Editions.rows().where("notice_id = {notice_id}")
}
