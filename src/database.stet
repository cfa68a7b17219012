// The tables.
import server/db
import server/idempotency_sql

pub type Migrations {}

// At startup the server runs any of these that it hasn't run before. To change a table, add a step
// at the end, and never edit one that has run.
pub Migrations is db.Schema {
  // A statement may name no table, view or function of the database's own (access.stet).
  plain = []

  steps = [
    db.app_id("ca2d1a208f84f2be"),
    idempotency_sql.create_table,
    db.step(
      "create_account",
      """
        create table account (
          id bigserial primary key,
          name text not null,
          role text not null,
          token_hash bytea unique);
        insert into account (name, role) values ('admin', 'curator')
        """,
    ),
    db.step(
      "create_layer",
      "create table layer (id bigserial primary key, name text not null unique)",
    ),
    db.step(
      "create_decision",
      """
        create table catalog_lock (id integer primary key check (id = 1));
        insert into catalog_lock values (1);
        create table decision (
          id bigserial primary key,
          date date not null,
          kind text not null,
          from_names text[] not null,
          to_names text[] not null,
          citation text,
          recorded_by bigint not null references account)
        """,
    ),
    db.step(
      "create_specimen",
      """
        create table specimen (
          id bigserial primary key,
          number text not null unique,
          layer_id bigint not null references layer);
        create index specimen_by_layer on specimen (layer_id, id);
        create table label (
          id bigserial primary key,
          specimen_id bigint not null references specimen on delete cascade,
          name text not null,
          date date not null,
          last_decision_id bigint not null,
          identified_by text,
          recorded_by bigint not null references account);
        create index label_by_specimen on label (specimen_id);
        create index label_by_name on label (name, date, last_decision_id)
        """,
    ),
    db.step("end_stored_admin_token", "update account set token_hash = null where id = 1"),

    // An older build would read such a label under the classification of its own date.
    db.step("add_label_follows", "alter table label add column follows date").block_rollback(),

    // This index and label_by_genus are in the order of `label_place` in consistency.stet.
    db.step(
      "index_label_by_name_as_read",
      """
        create index concurrently if not exists label_by_name_as_read
        on label (name, coalesce(follows, date), (follows is not null), last_decision_id)
        """,
    ),
    db.step("drop_label_by_name", "drop index concurrently if exists label_by_name"),
    db.step(
      "add_label_one_of",
      "alter table label add column one_of text[], alter column name drop not null",
    ).block_rollback(),
    db.step(
      "index_label_by_one_of",
      """
        create index concurrently if not exists label_by_one_of
        on label using gin (one_of) where one_of is not null
        """,
    ),

    // Every label that's on file already fits the check, so it needn't read them.
    db.step(
      "add_label_genus",
      """
        alter table label add column genus text, add column cf boolean,
          add constraint label_has_one_form check (
            num_nonnulls(name, one_of, genus) = 1 and (cf is null or (cf and name is not null))
          ) not valid
        """,
    ).block_rollback(),
    db.step(
      "index_label_by_genus",
      """
        create index concurrently if not exists label_by_genus
        on label (genus, coalesce(follows, date), (follows is not null), last_decision_id)
        where genus is not null
        """,
    ),
    db.step(
      "index_uncertain_label_by_specimen",
      """
        create index concurrently if not exists uncertain_label_by_specimen
        on label (specimen_id, date, id) where (name is null or cf)
        """,
    ),
  ]
}
