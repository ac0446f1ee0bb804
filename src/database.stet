// The tables. `stet test` checks every statement in the program against them.
import server/db
import server/idempotency_sql

pub type Migrations {}

// At startup the server runs any of these that it hasn't run before. To change a table, add a step
// at the end, and never edit one that has run. For a rule that spans rows, such as a total, add a
// step from server/db_rules (`stet doc SQL-RULES.checked`).
pub Migrations is db.Schema {
  steps = [
    // Another app has another id, so neither starts on the other's database. Only change it if you
    // copy this project to begin a new app.
    db.app_id("c3129d66792763ae"),
    idempotency_sql.create_table,
    db.step(
      "create_account",
      """
        create table account (
          id bigserial primary key,
          name text not null,
          role text not null,
          token_hash bytea unique);
        insert into account (name, role) values ('admin', 'engineer')
        """,
    ),
    db.step(
      "create_truck",
      """
        create table truck (
          name text primary key,
          tire_size text not null,
          status text not null check (status in ('parked', 'working')))
        """,
    ),
    db.step(
      "create_position_limit",
      """
        create table position_limit (
          position text primary key,
          min_tread_mm integer not null,
          max_repairs integer not null,
          max_diameter_difference_mm integer,
          max_tread_difference_mm integer,
          constraint rear_has_differences check (
            position in ('front_left', 'front_right')
            or num_nulls(max_diameter_difference_mm, max_tread_difference_mm) = 0))
        """,
    ),
  ]
}
