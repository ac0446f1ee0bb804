// The tables. `stet test` checks every statement in the program against them.
import server/db
import server/db_rules
import server/idempotency_sql

pub type Migrations {}

// At startup the server runs any of these that it hasn't run before. To change a table, add a step
// at the end, and never edit one that has run. For a rule that spans rows, such as a total, add a
// step from server/db_rules (`stet doc SQL-RULES.checked`).
pub Migrations is db.Schema {
  steps = [
    // Another app has another id, so neither starts on the other's database. Only change it if you
    // copy this project to begin a new app.
    db.app_id("c3129d66792763ae"),
    idempotency_sql.create_table,
    db.step(
      "create_account",
      """
        create table account (
          id bigserial primary key,
          name text not null,
          role text not null,
          token_hash bytea unique);
        insert into account (name, role) values ('admin', 'engineer')
        """,
    ),
    db.step(
      "create_truck",
      """
        create table truck (
          name text primary key,
          tire_size text not null,
          status text not null check (status in ('parked', 'working')))
        """,
    ),
    db.step(
      "create_position_limit",
      """
        create table position_limit (
          position text primary key,
          min_tread_mm integer not null,
          max_repairs integer not null,
          max_diameter_difference_mm integer,
          max_tread_difference_mm integer,
          constraint rear_has_differences check (
            position in ('front_left', 'front_right')
            or num_nulls(max_diameter_difference_mm, max_tread_difference_mm) = 0))
        """,
    ),
    db.step(
      "create_tire",
      """
        create table tire (
          serial text primary key,
          size text not null,
          diameter_mm integer not null,
          tread_mm integer not null,
          repairs integer not null,
          place text not null check (place in ('yard', 'workshop', 'scrap', 'truck')),
          truck text references truck,
          position text,
          constraint one_place check (
            num_nonnulls(truck, position) = case when place = 'truck' then 2 else 0 end),
          constraint one_tire_per_wheel unique (truck, position),
          constraint repaired_never_steers check (
            repairs = 0 or position not in ('front_left', 'front_right')));
        create index tire_by_place on tire (place, serial);
        create table tire_event (
          id bigserial primary key,
          at timestamptz not null default now(),
          kind text not null,
          account_id bigint not null references account,
          note text,
          serial text not null references tire,
          size text not null,
          diameter_mm integer not null,
          tread_mm integer not null,
          repairs integer not null,
          place text not null,
          truck text,
          position text);
        create index tire_event_by_tire on tire_event (serial, id)
        """,
    ),
    // This backs up plan.carry_out, in case it's ever given too few tires. A new measurement may
    // put a pair outside its limits, so only a tire that moves to a wheel is checked.
    db_rules.on_update(
      "moved_tire_matches_its_pair",
      "tire",
      """
        (new.truck is not distinct from old.truck and new.position is not distinct from old.position)
        or not exists (
          select 1 from tire moved
          join tire mate on mate.truck = moved.truck
          join position_limit allowed on allowed.position in (moved.position, mate.position)
          where moved.serial = new.serial
            and moved.position like 'rear%'
            and split_part(mate.position, '_', 2) = split_part(moved.position, '_', 2)
            and mate.position like 'rear%'
            and abs(mate.diameter_mm - moved.diameter_mm) > allowed.max_diameter_difference_mm)
        """,
    ),
    db_rules.always(
      "working_truck_is_complete",
      "truck",
      "status = 'parked' or (select count(*) from tire where tire.truck = truck.name) = 6",
    ),
    // These back up the rest of the engineer's limits, and also only judge a tire as it arrives.
    db_rules.on_update(
      "moved_tire_matches_in_tread",
      "tire",
      """
        (new.truck is not distinct from old.truck and new.position is not distinct from old.position)
        or not exists (
          select 1 from tire moved
          join tire mate on mate.truck = moved.truck
          join position_limit allowed on allowed.position in (moved.position, mate.position)
          where moved.serial = new.serial
            and moved.position like 'rear%'
            and split_part(mate.position, '_', 2) = split_part(moved.position, '_', 2)
            and mate.position like 'rear%'
            and abs(mate.tread_mm - moved.tread_mm) > allowed.max_tread_difference_mm)
        """,
    ),
    db_rules.on_update(
      "moved_tire_suits_its_wheel",
      "tire",
      """
        new.truck is null
        or (new.truck is not distinct from old.truck and new.position is not distinct from old.position)
        or exists (
          select 1 from truck
          join position_limit allowed on allowed.position = new.position
          where truck.name = new.truck
            and new.size = truck.tire_size
            and new.tread_mm >= allowed.min_tread_mm
            and new.repairs <= allowed.max_repairs)
        """,
    ),
    // This backs up a release, for any code that puts a tire back in use. A `released` event with a
    // note is a sign-off.
    db_rules.on_update(
      "failed_tire_is_vouched_for",
      "tire",
      """
        old.place in ('yard', 'truck')
        or new.place in ('workshop', 'scrap')
        or not exists (
          select 1 from tire_event failure
          where failure.serial = new.serial
            and failure.kind = 'failed'
            and not exists (
              select 1 from tire_event later
              where later.serial = new.serial
                and later.id > failure.id
                and (later.kind = 'repaired' or (later.kind = 'released' and later.note is not null))))
        """,
    ),
  ]
}
