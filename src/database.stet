// The tables, and the rules that the database enforces whichever route or program writes to them.
import server/db
import server/idempotency_sql

pub type Migrations {}

// At startup the server runs any of these that it hasn't run before. To change a table, add a step
// at the end, and never edit one that has run.
pub Migrations is db.Schema {
  steps = [
    // Another app has another id, so neither starts on the other's database. Only change it if you
    // copy this project to begin a new app.
    db.app_id("7bae363aa3282a78"),
    idempotency_sql.create_table,
    db.step(
      "create_account",
      """
        create table account (
          id bigserial primary key,
          name text not null unique,
          role text not null check (role in ('auditor', 'assayer', 'custodian', 'officer', 'admin')),
          token_hash bytea unique);
        insert into account (name, role) values ('admin', 'admin')
        """,
    ),
    db.step(
      "create_vault",
      """
        create table vault (is_only_row boolean primary key check (is_only_row), clock timestamptz not null);
        insert into vault values (true, now())
        """,
    ),
    db.step(
      "close_accounts",
      """
        alter table account
          add column is_open boolean not null default true,
          add constraint closed_has_no_token check (is_open or token_hash is null)
        """,
    ),
    db.step(
      "create_compartment",
      """
        create table compartment (
          id bigserial primary key,
          name text not null unique,
          added_at timestamptz not null)
        """,
    ),
  ]
}
