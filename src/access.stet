// Who is calling, and which tables they may change. A statement takes each table from one of these
// functions, so a handler can't write without showing a caller who has the role for it.

import json { Json }
import keys
import sql { Row }
import server/auth
import server/http { SignedIn, Staff }
import server/tables
import server/verbs

// ## Callers

// In order of rank, since the library knows a role by its number. Each role may do all that
// the ones before it may.
pub type Role = crew | inspector | engineer
pub Role is Json
pub Role is Row

pub type Crew = SignedIn<Text>
pub type Inspector = verbs.HasRole<Text, 1>
pub type Engineer = Staff<Text>

// The first migration adds this account, which is an engineer.
const admin_id: Str = "1"

data TokenOwner is Row { id: Int, role: Role }

// The admin's token is a setting. Every other is stored, as its hash.
pub fn sign_in(request: http.SignInRequest, admin_token: keys.Key) -> auth.SignIn<Text> {
  proof = auth.verify_key("ADMIN_TOKEN", request.bearer(), admin_token) catch e {
    return auth.key_unavailable(e)
  }

  if proof is not none {
    return auth.by_proof_lookup(proof, _ => :found(copy admin_id, Int(Role.engineer)))
  }

  auth.by_hash(request.bearer(), hash => {
    owner = Accounts.whole().find_by_token<TokenOwner>("token_hash", hash) else return :unknown
    :found("{owner.id}", Int(owner.role))
  })
}

// ## Tables
// The service holds one mine's fleet, and everyone who's signed in may read all of it.

pub type Accounts {}

Accounts is tables.OfMember {
  name = "account"
  member_column = "id"
}

pub fn accounts_for(engineer: Engineer) -> sql.Writable<Accounts, sql.Everyone> {
  Accounts.whole().for_staff(engineer)
}

pub type Trucks {}

Trucks is tables.Shared {
  name = "truck"
  fixed = ["name", "tire_size"]
}

pub fn trucks() -> sql.Rows<Trucks> { Trucks.rows().read_only() }
pub fn trucks_for(_: Crew) -> sql.Writable<Trucks, sql.Everyone> { Trucks.rows() }
pub fn trucks_to_add(_: Engineer) -> sql.Writable<Trucks, sql.Everyone> { Trucks.rows() }

pub type PositionLimits {}
PositionLimits is tables.Shared { name = "position_limit" }

pub fn limits() -> sql.Rows<PositionLimits> { PositionLimits.rows().read_only() }

pub fn limits_for(_: Engineer) -> sql.Writable<PositionLimits, sql.Everyone> {
  PositionLimits.rows()
}

pub type Tires {}

Tires is tables.Shared {
  name = "tire"
  fixed = ["serial", "size"]
}

pub fn tires() -> sql.Rows<Tires> { Tires.rows().read_only() }
pub fn tires_for(_: Crew) -> sql.Writable<Tires, sql.Everyone> { Tires.rows() }

pub type Events {}
Events is tables.Shared { name = "tire_event" }

pub fn events() -> sql.Rows<Events> { Events.rows().read_only() }
pub fn events_for(_: Crew) -> sql.Writable<Events, sql.Everyone> { Events.rows() }
