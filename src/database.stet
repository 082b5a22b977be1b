// The tables.
import server/db
import server/db_rules
import server/idempotency_sql
import server/jobs_sql
import server/members_sql
import server/session_sql

pub type Migrations {}

// At startup the server runs any of these that it hasn't run before. To change a table, add a step
// at the end, and never edit one that has run.
pub Migrations is db.Schema {
  steps = [
    db.app_id("872c48ce64a8cbf0"),
    db.step(
      "create_site",
      """
        create table site (
          id bigserial primary key,
          name text not null unique,
          max_deviation integer not null check (max_deviation between 0 and 900),
          locked_at timestamptz)
        """,
    ),
    members_sql.create_table,
    members_sql.create_reset_table,
    session_sql.create_table,
    idempotency_sql.create_table,
    jobs_sql.create_calls_table,
    db.step(
      "create_specimen",
      """
        create table specimen (
          id bigserial primary key,
          site_id bigint not null references site,
          name text not null,
          unique (site_id, name))
        """,
    ),
    db.step(
      "create_fit",
      """
        alter table specimen add unique (site_id, id);
        create table fit (
          id bigserial primary key,
          student_id text not null references st_member,
          site_id bigint not null,
          specimen_id bigint not null,
          revision integer not null check (revision >= 1),
          kind text not null check (kind in ('line', 'plane')),
          declination integer not null check (declination between 0 and 3599),
          inclination integer not null check (inclination between -900 and 900),
          deviation integer not null check (deviation between 0 and 900),
          submitted_at timestamptz not null default now(),
          foreign key (site_id, specimen_id) references specimen (site_id, id),
          unique (site_id, student_id, specimen_id, revision))
        """,
    ),

    // The routes refuse these first. The database does too, for routes that are added later.
    db_rules.on_update("fit_is_final", "fit", "false"),
    db_rules.on_delete("fit_is_kept", "fit", "false"),
    db_rules.on_update("locked_site_is_final", "site", "old.locked_at is null"),
    db_rules.on_insert(
      "fit_needs_open_site",
      "fit",
      "exists (select from site where site.id = new.site_id and site.locked_at is null)",
    ),

    // This is how a search finds whether a fit has been replaced.
    db.step("index_fit_series", "create index on fit (site_id, student_id, specimen_id, id)"),

    // `now()` is when the transaction began, which is before its wait for the site's row.
    db.step("date_fit_in_turn", "alter table fit alter submitted_at set default clock_timestamp()")
      .ignorable(),

    // Each member's newest code, until it's used. An older build would accept a canceled one.
    db.step(
      "create_code",
      """
        create table code (
          member_id text primary key references st_member,
          hash bytea not null unique,
          holder_id text not null references st_member,
          is_canceled boolean not null default false);
        create index on code (holder_id)
        """,
    ).block_rollback(),
    db.step(
      "create_reference",
      """
        create table reference (
          site_id bigint primary key references site,
          tolerance integer not null check (tolerance between 0 and 900));
        create table reference_fit (
          site_id bigint not null references reference,
          specimen_id bigint not null,
          kind text not null check (kind in ('line', 'plane')),
          declination integer not null check (declination between 0 and 3599),
          inclination integer not null check (inclination between -900 and 900),
          primary key (site_id, specimen_id),
          foreign key (site_id, specimen_id) references specimen (site_id, id))
        """,
    ).ignorable(),
    db.step(
      "add_site_released_at",
      """
        alter table site add released_at timestamptz,
          add check (released_at is null or locked_at is not null)
        """,
    ).ignorable(),

    // A locked site's row has one change left, which is its release. This has to name every column.
    db_rules.on_update(
      "locked_site_is_only_released",
      "site",
      """
        old.locked_at is null or (old.released_at is null
          and new.id = old.id and new.name = old.name
          and new.max_deviation = old.max_deviation and new.locked_at = old.locked_at)
        """,
    ).ignorable(),
    db_rules.drop("locked_site_is_final").ignorable(),
  ]
}
