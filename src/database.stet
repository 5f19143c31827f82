// The tables, and the rules that the database keeps whichever route writes to it.
import server/db
import server/db_rules
import server/idempotency_sql

pub type Migrations {}

// At startup the server runs any of these that it hasn't run before. To change a table, add a step
// at the end, and never edit one that has run.
pub Migrations is db.Schema {
  steps = [
    db.app_id("cb0faceebed5e177"),
    idempotency_sql.create_table,
    db.step(
      "create_account",
      """
        create table account (
          id bigserial primary key,
          name text not null,
          role text not null check (role in ('beekeeper', 'grower', 'inspector')),
          token_hash bytea unique)
        """,
    ),
    db.step(
      "create_apiary_and_hive",
      """
        create table apiary (
          id bigserial primary key,
          beekeeper_id bigint not null references account,
          name text not null,
          unique (beekeeper_id, name),
          unique (beekeeper_id, id));
        create table hive (
          id bigserial primary key,
          beekeeper_id bigint not null,
          apiary_id bigint not null,
          tag text not null,
          foreign key (beekeeper_id, apiary_id) references apiary (beekeeper_id, id),
          unique (beekeeper_id, tag),
          unique (apiary_id, id))
        """,
    ),

    // Moving a hive to another apiary would be a way around a quarantine.
    db_rules.on_update("hive_is_final", "hive", "false"),
    db.step(
      "create_quarantine",
      """
        create table quarantine (
          id bigserial primary key,
          apiary_id bigint not null references apiary,
          reason text not null,
          declared_by bigint not null references account,
          declared_at timestamptz not null,
          lifted_by bigint references account,
          lifted_at timestamptz,
          check ((lifted_by is null) = (lifted_at is null)));
        create index quarantine_by_apiary on quarantine (apiary_id, id)
        """,
    ),
    db.step(
      "create_contract_and_band",
      """
        create table contract (
          id bigserial primary key,
          grower_id bigint not null references account,
          crop text not null,
          starts_on date not null,
          ends_on date not null check (ends_on >= starts_on),
          hive_count integer not null check (hive_count between 1 and 100000),
          min_frames integer not null check (min_frames between 0 and 100));
        create index contract_by_grower on contract (grower_id, id);
        create table band (
          contract_id bigint not null references contract on delete cascade,
          min_frames integer not null check (min_frames between 0 and 100),
          rate numeric(9, 2) not null check (rate between 0 and 1000000),
          primary key (contract_id, min_frames))
        """,
    ),
    db_rules.on_update("contract_is_final", "contract", "false"),
    db_rules.on_update("band_is_final", "band", "false"),
    db_rules.on_delete(
      "band_lasts_as_long_as_contract",
      "band",
      "not exists (select 1 from contract where id = old.contract_id)",
    ),
  ]
}
