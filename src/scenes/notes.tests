// The note that a job on a tire leaves in its history.
import json
import random
import sql
import ../main { with_server }
import ../samples { move, on, tire }
import ./mines { set_usual_limits, with_example }
import ./replies { conflict_code, expect_bad_note, kinds_in_history, place_of }
import ./requests {
  add_truck, carry_out, engineer, record_repair, register, release, report_failure, scrap_tire,
  sign_off,
}

with main

data Noted is json.Json { kind: Text, note: Text? }

fn latest_entry(serial: Str) -> Noted {
  json.decode<Noted>(engineer().get("/tires/{serial}/history").json_at("items.0"))
}

fn sign_off_with(note: Str) -> Text {
  json.object().put("unrepaired", true).put("note", note).finish()
}

test "a sign-off needs a note that isn't blank, and keeps its spaces" {
  with_example(() => {
    _ = report_failure("B")
    for note in [" ", "\t\n", "\u{a0}", "\u{200b}"] {
      expect_bad_note(release("B", sign_off_with(note)))
      expect place_of("B") == :workshop
    }

    expect release("B", sign_off_with(" válvula con fuga ")).status() == 200
    expect engineer().get("/tires/B/history").text_at("items.0.note") == " válvula con fuga "
  })
}

test "a failure, a repair or an inspection with a blank note is refused" {
  with_example(() => {
    before = engineer().get("/tires/D")
    expect_bad_note(report_failure("D", `{"note":" "}`))
    expect_bad_note(record_repair("D", `{"note":" "}`))
    expect_bad_note(
      engineer().post("/tires/D/inspections", `{"diameter_mm":3924,"tread_mm":56,"note":" "}`)
    )
    expect engineer().get("/tires/D").body == before.body
  })
}

test "a failure needs a note, which may have 2,000 characters of any width" {
  with_example(() => {
    expect_bad_note(report_failure("NEW", `{"note":null}`))
    expect_bad_note(report_failure("NEW", json.object().put("note", "é".repeat(2_001)).finish()))
    expect report_failure("NEW", json.object().put("note", "é".repeat(2_000)).finish()).status()
      == 200
  })
}

test "a scrapping keeps its note, and a bad body is refused before anything else" {
  with_example(() => {
    for serial in ["NEW", "A"] {
      expect scrap_tire(serial, `{not json`).status() == 400
      expect scrap_tire(serial, `{"serial":"D"}`).status() == 400
      expect_bad_note(scrap_tire(serial, `{"note":" "}`))
    }

    expect place_of("NEW") == :yard

    damaged = `{"note":"bead damage"}`
    expect scrap_tire("NEW", damaged).status() == 200 and place_of("NEW") == :scrap
    expect latest_entry("NEW") == Noted { kind: "scrapped", note: "bead damage" }
    expect conflict_code(scrap_tire("A", damaged)) == "tire_mounted"
    expect conflict_code(scrap_tire("NEW", damaged)) == "scrapped"
    expect scrap_tire("NEW", `{not json`).status() == 400
  })
}

test "only a sign-off gives a release a note, and a scrapping needs none" {
  with_example(() => {
    _ = report_failure("D")
    expect record_repair("D").status() == 200
    expect_bad_note(release("D", `{"note":"rear use only"}`))
    expect place_of("D") == :workshop

    body = each("", `{}`)
    expect release("D", body).status() == 200
    expect latest_entry("D") == Noted { kind: "released", note: none }
    expect scrap_tire("D", body).status() == 200
    expect latest_entry("D") == Noted { kind: "scrapped", note: none }
  })
}

// As the build that took blank notes left them.
const blank_sign_off: Sql = """
  insert into tire (serial, size, diameter_mm, tread_mm, repairs, place) values
    ('B', '59/80R63', 4000, 95, 0, 'yard');
  insert into tire_event (kind, account_id, note, serial, size, diameter_mm, tread_mm, repairs, place)
  values
    ('failed', 1, ' ', 'B', '59/80R63', 4000, 95, 0, 'workshop'),
    ('released', 1, ' ', 'B', '59/80R63', 4000, 95, 0, 'yard')
  """

test "after an upgrade, a history still shows its blank notes, and their tire stays released" {
  with_server(rows: [blank_sign_off], () => {
    history = engineer().get("/tires/B/history")
    expect history.text_at("items.0.note") == " " and history.text_at("items.1.note") == " "

    set_usual_limits()
    _ = add_truck("T1")
    expect carry_out([move("B", :yard, on("T1", :front_right))]).status() == 200
  })
}

// ## Every job that takes a note

type TireJob = inspection | failure | repair | release | sign_off | scrapping

// Returns the route of a job on this tire, and a body for it that has this note.
fn request_with_note(job: TireJob, serial: Str, note: Str) -> (Text, Text) {
  body = json.object().put("note", note)
  (route, sent) = match job {
    :inspection => ("inspections", body.put("diameter_mm", 4000).put("tread_mm", 100))
    :failure => ("failures", body)
    :repair => ("repairs", body)
    :release => ("release", body)
    :sign_off => ("release", body.put("unrepaired", true))
    :scrapping => ("scrap", body)
  }

  ("/tires/{serial}/{route}", sent.finish())
}

test "whatever the job and the tire's past, a note is in the history unless its request is refused" {
  set_time_limit(120s)
  with_server(() => {
    var accepted = Set<TireJob>()
    pasts: List<List<TireJob>> = [[], [:failure], [:failure, :repair], [:scrapping]]
    for at, past in pasts {
      for job in TireJob.all {
        serial = "{at}-{Int(job)}"
        _ = register(tire(serial, 4000, 100))
        for earlier in past {
          (path, body) = request_with_note(earlier, serial, "earlier")
          expect engineer().post(path, body).status() == 200
        }

        (path, body) = request_with_note(job, serial, "bead damage")
        before = kinds_in_history(serial)
        for mangled in [body.replace("}", ""), body.replace("note", "notes")] {
          expect engineer().post(path, mangled).status() == 400
        }

        if engineer().post(path, body).status() == 200 {
          expect latest_entry(serial).note == "bead damage"
          accepted.add(job)
        } else {
          expect kinds_in_history(serial) == before
        }
      }
    }

    expect accepted == Set.of(TireJob.all.filter(job => job != :release))
  })
}

// Unicode's white space, and then the spaces and joiners that have no width.
const spaces: Text = "\t\n\u{b}\u{c}\r \u{85}\u{a0}\u{1680}\u{2028}\u{2029}\u{202f}\u{205f}\u{3000}"
  + "\u{2000}\u{2001}\u{2002}\u{2003}\u{2004}\u{2005}\u{2006}\u{2007}\u{2008}\u{2009}\u{200a}"
  + "\u{200b}\u{200c}\u{200d}\u{2060}\u{feff}"

fn random_spaces(edit rng: random.Rng) -> Text {
  choices = spaces.char_list()
  List.filled_by(rng.below(3), _ => "{choices[rng.below(choices.size)]}").join("")
}

test "each job refuses a blank note as it does an empty one, and keeps any other as it was sent" {
  set_time_limit(120s)
  with_server(() => {
    var rng = random.new(17)
    jobs: List<TireJob> = [:inspection, :failure, :repair, :sign_off, :scrapping]
    for at, space in spaces.char_list() {
      for job in jobs {
        serial = "{at}-{Int(job)}"
        _ = (register(tire(serial, 4000, 100)), report_failure(serial))
        (path, empty) = request_with_note(job, serial, "")
        blank = "{random_spaces(edit rng)}{space}{random_spaces(edit rng)}"
        refused = engineer().post(path, request_with_note(job, serial, blank).1)
        expect_bad_note(refused)
        expect refused.body == engineer().post(path, empty).body
        expect kinds_in_history(serial) == ["failed", "registered"]

        note = blank + ["x", ".", "á", "e\u{301}", "👍"][rng.below(5)] + random_spaces(edit rng)
        expect engineer().post(path, request_with_note(job, serial, note).1).status() == 200
        expect engineer().get("/tires/{serial}/history").text_at("items.0.note") == note
      }
    }
  })
}
