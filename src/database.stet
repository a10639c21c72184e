// The tables.
import server/db
import server/idempotency_sql

pub type Migrations {}

// At startup the server runs any of these that it hasn't run before. To change a table, add a step
// at the end, and never edit one that has run.
pub Migrations is db.Schema {
  steps = [
    db.app_id("6ddfd1923030bc2c"),
    idempotency_sql.create_table,
    db.step(
      "create_account",
      """
        create table account (
          id bigserial primary key,
          name text not null,
          role text not null,
          token_hash bytea unique);
        insert into account (name, role) values ('admin', 'manager')
        """,
    ),
    db.step(
      "create_job",
      """
        create table job (
          id bigserial primary key,
          customer_id bigint not null references account,
          device text not null,
          complaint text not null,
          opened_at timestamptz not null default now());
        create index job_by_customer on job (customer_id, id)
        """,
    ),
  ]
}
