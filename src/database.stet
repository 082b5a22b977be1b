// The tables.
import server/db
import server/idempotency_sql
import server/jobs_sql
import server/members_sql
import server/session_sql

pub type Migrations {}

// At startup the server runs any of these that it hasn't run before. To change a table, add a step
// at the end, and never edit one that has run.
pub Migrations is db.Schema {
  steps = [
    db.app_id("872c48ce64a8cbf0"),
    db.step(
      "create_site",
      """
        create table site (
          id bigserial primary key,
          name text not null unique,
          max_deviation integer not null check (max_deviation between 0 and 900),
          locked_at timestamptz)
        """,
    ),
    members_sql.create_table,
    members_sql.create_reset_table,
    session_sql.create_table,
    idempotency_sql.create_table,
    jobs_sql.create_calls_table,
    db.step(
      "create_specimen",
      """
        create table specimen (
          id bigserial primary key,
          site_id bigint not null references site,
          name text not null,
          unique (site_id, name))
        """,
    ),
  ]
}
