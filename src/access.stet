// Who is calling, and which rows they may reach. A statement takes each table from one of these
// functions.

import error
import json { Json }
import keys
import sql { Row }
import server/auth
import server/http { SignedIn, Staff }
import server/tables
import server/verbs { NoDatabase }
import ./language { Language }

// ## Callers

// The library knows a role by its position, and counts the last one as staff. An account's role
// never changes, so nobody can confirm words that they wrote.
pub type Role = english_editor | french_editor | reviser | admin
pub Role is Json
pub Role is Row

// The first migration adds this account.
const admin_id = 1

data TokenOwner is Row { id: Int, role: Role }

// The admin's token is a setting. Every other is stored, as its hash.
pub fn sign_in(request: http.SignInRequest, admin_token: keys.Key) -> auth.SignIn<Text> {
  proof = auth.verify_key("ADMIN_TOKEN", request.bearer(), admin_token) catch e {
    return auth.key_unavailable(e)
  }

  if proof is not none {
    return auth.by_proof_lookup(proof, _ => :found("{admin_id}", Int(Role.admin)))
  }

  auth.by_hash(request.bearer(), hash => {
    owner = Accounts.whole().find_by_token<TokenOwner>("token_hash", hash) else return :unknown
    :found("{owner.id}", Int(owner.role))
  })
}

// Someone who may change a notice's paragraphs in one language.
pub check Editor { pub language: Language }

pub Editor is verbs.Caller<Text> {
  checks = ["editor"]

  fn admit(take by: SignedIn<Text>, _: (), edit _tx: NoDatabase) -> Editor {
    match Role.all[by.role] {
      :english_editor => Editor { language: :en }
      :french_editor => Editor { language: :fr }
      :reviser | :admin => fail error.forbidden("only an editor may do that")
    }
  }
}

pub check Reviser { pub account_id: Int }

pub Reviser is verbs.Caller<Text> {
  checks = ["reviser"]

  fn admit(take by: SignedIn<Text>, _: (), edit _tx: NoDatabase) -> Reviser {
    if Role.all[by.role] != :reviser { fail error.forbidden("only a reviser may do that") }
    Reviser { account_id: account_id(by) }
  }
}

pub fn account_id(caller: SignedIn<Text>) -> Int {
  caller.id.to_int() else panic("sign_in gives an account's number as its id")
}

// ## Tables
// Everyone who's signed in works for the same publisher, so notices have no owner.

pub type Accounts {}
Accounts is tables.Shared { name = "account" }

pub fn accounts(admin: Staff<Text>) -> sql.Writable<Accounts, sql.Everyone> {
  Accounts.whole().for_staff(admin)
}

// An account whose token is to change. No statement can change the one that's a setting.
pub fn token_holder(admin: Staff<Text>, id: Int) -> sql.Writable<Accounts, sql.Everyone> {
  if id == admin_id {
    fail error.conflict("that account's token is ADMIN_TOKEN, so change the setting and restart")
  }

  accounts(admin).where("id = {id}")
}

pub data AccountSummary is Json, Row { id: Int, name: Text, role: Role, has_token: Bool }

pub fn account_summaries(admin: Staff<Text>) -> sql.Rows<AccountSummary> {
  "select id, name, role, id = {admin_id} or token_hash is not null as has_token from {accounts(admin)}"
}

pub data AccountName is Row { id: Int, name: Text }

pub fn account_names() -> sql.Rows<AccountName> { "select id, name from {Accounts.rows()}" }

pub type Notices {}
Notices is tables.Shared { name = "notice" }

pub fn notices() -> sql.Writable<Notices, sql.Everyone> { Notices.rows() }

pub type Pairings {}
Pairings is tables.Shared { name = "pairing" }

pub fn pairings(notice_id: Int) -> sql.Writable<Pairings, sql.Everyone> {
  Pairings.rows().where("notice_id = {notice_id}")
}

pub type Paragraphs {}
Paragraphs is tables.Shared { name = "paragraph" }

pub fn paragraphs(notice_id: Int) -> sql.Writable<Paragraphs, sql.Everyone> {
  Paragraphs.rows().where("notice_id = {notice_id}")
}

pub type Anchors {}
Anchors is tables.Shared { name = "anchor" }

pub fn anchors(notice_id: Int) -> sql.Writable<Anchors, sql.Everyone> {
  Anchors.rows().where("notice_id = {notice_id}")
}

pub type Comments {}
Comments is tables.Shared { name = "comment" }

pub fn comments(notice_id: Int) -> sql.Writable<Comments, sql.Everyone> {
  Comments.rows().where("notice_id = {notice_id}")
}

pub type Editions {}
Editions is tables.Shared { name = "edition" }

pub fn editions(notice_id: Int) -> sql.Writable<Editions, sql.Everyone> {
  Editions.rows().where("notice_id = {notice_id}")
}
