// Releasing a tire from the workshop, and scrapping one.
import json
import sql
import tasks
import ../main { with_server }
import ../samples { move, on, tire }
import ./mines { set_usual_limits, with_example }
import ./replies { conflict_code, expect_bad_note, offers_in, place_of }
import ./requests {
  add_account, add_truck, carry_out, cut, engineer, plans_for, record_repair, register, release,
  report_failure, scrap_tire, sign_off,
}

with main

test "a failed tire with no repair on record is only released by a sign-off" {
  with_example(() => {
    _ = report_failure("B")
    for body in ["", `{}`, `{"unrepaired":false}`] {
      expect conflict_code(release("B", body)) == "repair_not_recorded"
    }

    for body in [`{"unrepaired":false,"note":"sound"}`, cut] { expect_bad_note(release("B", body)) }

    too_long = json.object().put("unrepaired", true).put("note", "x".repeat(2_001)).finish()
    expect release("B", too_long).status() == 400
    for body in [
      `{"unrepaired":true}`,
      `{"unrepaired":true,"note":""}`,
      `{"unrepaired":"yes","note":"sound"}`,
      `{`,
    ] {
      expect release("B", body).status() == 400
    }

    expect place_of("B") == :workshop

    released = release("B", sign_off, by: add_account("ana", "inspector"))
    expect released.int_at("repairs") == 0 and place_of("B") == :yard
    history = engineer().get("/tires/B/history")
    expect history.text_at("items.0.kind") == "released"
      and history.int_at("items.0.account_id") == 2
    expect history.text_at("items.0.note") == "leaking valve, casing sound"
    offers = offers_in(plans_for("T1"))
    expect offers.any(offer => offer.moves == [move("B", :yard, on("T1", :front_right))])

    // A sign-off only answers for the failure before it.
    _ = report_failure("B")
    expect conflict_code(release("B")) == "repair_not_recorded"
  })
}

test "a release needs a repair after the latest failure, and then takes no sign-off" {
  with_example(() => {
    expect record_repair("D").status() == 200
    _ = report_failure("D")
    expect conflict_code(release("D")) == "repair_not_recorded"

    expect record_repair("D").status() == 200
    expect conflict_code(release("D", sign_off)) == "repair_recorded"
    expect release("D").int_at("repairs") == 2 and place_of("D") == :yard
    for body in ["", sign_off] {
      expect conflict_code(release("D", body)) == "not_in_workshop"
    }

    expect release("GHOST").status() == 404
  })
}

test "a release that's no sign-off leaves no note in the history" {
  with_example(() => {
    expect record_repair("A").status() == 200
    expect_bad_note(release("A", `{"unrepaired":false,"note":"looks sound"}`))
    expect release("A", `{"unrepaired":false}`).status() == 200
    expect not engineer().get("/tires/A/history").contains("looks sound")
  })
}

test "a tire that fails again as it's released ends up in the workshop" {
  with_server(() => {
    _ = (register(tire("A", 4000, 100)), report_failure("A"))
    expect record_repair("A").status() == 200
    statuses = simulate(only: [], () => tasks.map_index(2, i => {
      if i == 0 { release("A").status() } else { report_failure("A").status() }
    }))

    expect statuses is [200, 200] | [409, 200]
    expect conflict_code(release("A")) == "repair_not_recorded"
  })
}

// As the build before sign-offs left them: A was repaired, B failed, and C failed and was released.
const earlier_rows: Sql = """
  insert into tire (serial, size, diameter_mm, tread_mm, repairs, place) values
    ('A', '59/80R63', 4000, 95, 1, 'workshop'),
    ('B', '59/80R63', 4000, 95, 0, 'workshop'),
    ('C', '59/80R63', 4000, 95, 0, 'yard');
  insert into tire_event (kind, account_id, note, serial, size, diameter_mm, tread_mm, repairs, place)
  values
    ('failed', 1, 'cut', 'B', '59/80R63', 4000, 95, 0, 'workshop'),
    ('repaired', 1, 'patched', 'A', '59/80R63', 4000, 95, 1, 'workshop'),
    ('failed', 1, 'cut', 'C', '59/80R63', 4000, 95, 0, 'workshop'),
    ('released', 1, null, 'C', '59/80R63', 4000, 95, 0, 'yard')
  """

test "after an upgrade, tires in the workshop go by their history, and released ones stay released" {
  with_server(rows: [earlier_rows], migrations: 10, () => {
    expect release("A").status() == 200
    expect conflict_code(release("B")) == "repair_not_recorded"
    expect conflict_code(release("C")) == "not_in_workshop"

    set_usual_limits()
    _ = add_truck("T1")
    front = on("T1", :front_left)
    expect carry_out([move("C", :yard, front)]).status() == 200
    expect carry_out([move("C", front, :yard)]).status() == 200
  })
}

// ## Scrapping

test "only an unmounted tire is scrapped, and it never comes back" {
  with_server(() => {
    set_usual_limits()
    _ = (add_truck("T1"), register(tire("A", 4000, 100)))
    _ = carry_out([move("A", :yard, on("T1", :front_left))])
    expect scrap_tire("A").text_at("code") == "tire_mounted"

    _ = report_failure("A")
    expect scrap_tire("A").text_at("place.at") == "scrap"
    expect release("A").text_at("code") == "not_in_workshop"
    expect report_failure("A").text_at("code") == "scrapped"
  })
}
