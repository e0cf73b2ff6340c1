// The tables.
import server/db
import server/db_rules
import server/idempotency_sql

pub type Migrations {}

// At startup the server runs any of these that it hasn't run before. To change a table, add a step
// at the end, and never edit one that has run.
pub Migrations is db.Schema {
  steps = [
    db.app_id("8b80bbf6d9d685b8"),
    idempotency_sql.create_table,
    db.step(
      "create_account",
      """
        create table account (
          id bigserial primary key,
          name text not null,
          role text not null,
          token_hash bytea unique);
        insert into account (name, role) values ('admin', 'admin')
        """,
    ),
    db.step("create_notice", "create table notice (id bigserial primary key, name text not null)"),
    // The foreign key puts each paragraph in one pairing, whose position serves both languages.
    db.step(
      "create_pairing_and_paragraph",
      """
        alter table notice
          add revision bigint not null default 0,
          add last_id bigint not null default 0;
        create table pairing (
          notice_id bigint not null references notice,
          id bigint not null,
          position bigint not null,
          version bigint not null,
          english_needs_look boolean not null,
          french_needs_look boolean not null,
          primary key (notice_id, id),
          unique (notice_id, position) deferrable initially deferred);
        create table paragraph (
          notice_id bigint not null,
          id bigint not null,
          pairing_id bigint not null,
          language text not null check (language in ('en', 'fr')),
          position bigint not null,
          text text not null check (text <> ''),
          version bigint not null,
          is_out_of_date boolean not null,
          primary key (notice_id, id),
          foreign key (notice_id, pairing_id) references pairing,
          unique (notice_id, pairing_id, language, position) deferrable initially deferred)
        """,
    ),
    // A comment has an anchor in each paragraph that has some of its words.
    db.step(
      "create_comment_and_anchor",
      """
        create table comment (
          notice_id bigint not null references notice,
          id bigint not null,
          author_id bigint not null references account,
          text text not null,
          quote text not null,
          is_resolved boolean not null default false,
          created_at timestamptz not null default now(),
          primary key (notice_id, id));
        create table anchor (
          notice_id bigint not null,
          paragraph_id bigint not null,
          comment_id bigint not null,
          start_word bigint not null,
          end_word bigint not null,
          check (0 <= start_word and start_word < end_word),
          primary key (notice_id, paragraph_id, comment_id),
          foreign key (notice_id, paragraph_id) references paragraph,
          foreign key (notice_id, comment_id) references comment deferrable initially deferred)
        """,
    ),
    db.step(
      "create_edition",
      """
        create table edition (
          notice_id bigint not null references notice,
          revision bigint not null,
          reviser_id bigint not null references account,
          published_at timestamptz not null default now(),
          en text[] not null,
          fr text[] not null,
          primary key (notice_id, revision))
        """,
    ),
    db_rules.on_update("edition_is_final", "edition", "false"),
    db_rules.on_delete("edition_is_kept", "edition", "false"),
    db_rules.on_update(
      "comment_is_final",
      "comment",
      """
        (new.notice_id, new.id, new.author_id, new.text, new.quote, new.created_at)
          = (old.notice_id, old.id, old.author_id, old.text, old.quote, old.created_at)
        """,
    ),
    db_rules.on_delete("comment_is_kept", "comment", "false"),
    // A stored token for the first account would outlive a change of ADMIN_TOKEN.
    db.step(
      "admin_has_no_stored_token",
      """
        update account set token_hash = null where id = 1;
        alter table account add check (id <> 1 or token_hash is null)
        """,
    ),
    // Earlier rewrites left no trace, but a comment with no anchor has lost its paragraphs.
    db.step(
      "add_comment_words_changed",
      """
        alter table comment add words_changed boolean not null default false;
        update comment set words_changed = true where not exists (
          select 1 from anchor
          where anchor.notice_id = comment.notice_id and anchor.comment_id = comment.id)
        """,
    ),
    // A row signs a browser in only while its token_hash is an account's (see access.stet).
    db.step(
      "create_session",
      """
        create table session (
          id bigserial primary key,
          cookie_hash bytea not null unique,
          token_hash bytea not null)
        """,
    ),
    // Nothing says when the earlier ones began, so they end now.
    db.step(
      "add_session_began_at",
      "delete from session; alter table session add began_at timestamptz not null default now()",
    ),
    // These are only read where the other side needs a look, and nothing says what those words
    // were. The defaults go, so that an older build can't save a pairing without them.
    db.step(
      "add_pairing_confirmed",
      """
        alter table pairing
          add english_confirmed text not null default '',
          add french_confirmed text not null default '';
        alter table pairing alter english_confirmed drop default, alter french_confirmed drop default
        """,
    ).block_rollback(),
    // Older rows have words and no paragraphs (see confirmed.shared_among). The defaults go again.
    db.step(
      "add_pairing_confirmed_paragraphs",
      """
        alter table pairing
          add english_confirmed_ids bigint[] not null default '\{}',
          add english_confirmed_sizes bigint[] not null default '\{}',
          add french_confirmed_ids bigint[] not null default '\{}',
          add french_confirmed_sizes bigint[] not null default '\{}';
        alter table pairing
          alter english_confirmed_ids drop default, alter english_confirmed_sizes drop default,
          alter french_confirmed_ids drop default, alter french_confirmed_sizes drop default
        """,
    ).block_rollback(),
  ]
}
