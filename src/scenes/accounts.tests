// Accounts, their tokens and their roles.
import server/scenarios { anonymous }
import ../main { with_server }
import ./requests { add_account, engineer, issue_token, with_token }

with main

test "only engineers hand out tokens, and a new token ends the last one" {
  with_server(() => {
    ana = add_account("ana", "inspector")
    expect issue_token(2, by: anonymous()).status() == 401
    expect issue_token(2, by: ana).status() == 403
    expect issue_token(2).status() == 201
    expect issue_token(2, by: ana).status() == 401
  })
}

test "a token for account 1 ends its last one, and never the admin's own" {
  with_server(() => {
    first = with_token("first", issue_token(1).text_at("token"))
    expect first.get("/limits").status() == 200 and engineer().get("/limits").status() == 200

    second = with_token("second", issue_token(1).text_at("token"))
    expect first.get("/accounts").status() == 401
    expect second.get("/accounts").status() == 200 and engineer().get("/accounts").status() == 200
    expect issue_token(99_999).status() == 404
  })
}

test "only engineers list accounts, and the list has nothing of a token" {
  with_server(() => {
    night_shift = add_account("Night shift", "inspector")
    expect engineer().get("/accounts").json_at("items")
      == `[{"id":1,"name":"admin","role":"engineer"},{"id":2,"name":"Night shift","role":"inspector"}]`
    expect night_shift.get("/accounts").status() == 403
    expect add_account("beto", "crew").get("/accounts").status() == 403
    expect anonymous().get("/accounts").status() == 401
    expect add_account("carla", "engineer").get("/accounts").int_at("items.size") == 4
  })
}

test "accounts are paged in order of id" {
  with_server(() => {
    for number in reverse 0..10 { _ = add_account("crew{number}", "crew") }
    first = engineer().get("/accounts?limit=9")
    expect first.int_at("items.size") == 9
    for at in 0..9 { expect first.int_at("items.{at}.id") == at + 1 }

    rest = engineer().get("/accounts?after={first.text_at("next")}")
    expect rest.int_at("items.size") == 2 and rest.int_at("items.0.id") == 10
  })
}

test "each role is refused the work of those above it" {
  with_server(() => {
    (ana, beto) = (add_account("ana", "inspector"), add_account("beto", "crew"))
    for job in ["", "/A/inspections", "/A/repairs", "/A/release", "/A/scrap"] {
      expect beto.post("/tires{job}", "").status() == 403
    }

    for path in ["/trucks", "/accounts"] { expect ana.post(path, "").status() == 403 }
    for path in ["/trucks", "/tires", "/limits"] { expect anonymous().get(path).status() == 401 }
  })
}
