// The routes for trucks.
import error
import json { Json }
import server/db { Page, Tx }
import server/http { Created }
import server/owned
import server/row_ids
import server/verbs { Verbs }
import ./access { Crew, Engineer }
import ./condition
import ./fleet { Code, Fleet, Position, Status, Tire, TireSize, Truck, Wheel, tire_on }
import ./records
import ./rules { Fault }

pub fn add_routes(edit router: http.Router<Text>) {
  router.query("GET /trucks", list_trucks)
  router.change("POST /trucks", add_truck)
  router.query("GET /trucks/:name", show_truck)
  router.change("PUT /trucks/:name/status", set_status)
}

data NewTruck is Json { name: Code, tire_size: TireSize }

// A new truck has no tires, so it starts parked.
fn add_truck(engineer: Engineer, edit tx: Tx, new: NewTruck) -> Created<Truck> {
  truck = Truck { name: new.name, tire_size: new.tire_size, status: :parked }
  records.add_truck(edit tx, engineer, truck)
  Created(truck)
}

// `faults` are the limits that a tire now breaks, alone or as one of a pair.
data WheelView is Json { position: Position, tire: Tire?, faults: List<Fault> }

data TruckView is Json {
  name: Code,
  tire_size: TireSize,
  status: Status,
  is_complete: Bool,
  wheels: List<WheelView>,
}

fn view(truck: Truck, fleet: Fleet) -> TruckView {
  wheels = Position.all.map(position => {
    tire = tire_on(Wheel { truck: truck.name, position }, fleet.tires)
      else return WheelView { position, tire: none, faults: [] }
    WheelView { position, tire, faults: condition.faults_shown(tire, fleet) }
  })

  TruckView {
    name: truck.name,
    tire_size: truck.tire_size,
    status: truck.status,
    is_complete: condition.is_complete(truck.name, fleet.tires),
    wheels,
  }
}

data Filter is http.Query { needs_work: Bool = false }

fn list_trucks(_: Crew, edit tx: Tx, filter: Filter, paging: owned.Wanted<50>) -> Page<TruckView> {
  var rows = access.trucks()
  if filter.needs_work {
    names = next_needing_work(edit tx, paging.page())
    rows = rows.where("name = any({names})")
  }

  page = tx.page<Truck>(rows, "name", paging.page())
  fleet = records.part_of_fleet(edit tx, page.items.map(truck => truck.name))
  Page { items: page.items.map(truck => view(truck, fleet)), next: page.next }
}

// Returns enough of the trucks that need work to fill this page, and to tell if it's the last. They
// aren't picked in SQL, so that the list can't disagree with the faults that a truck shows.
fn next_needing_work(edit tx: Tx, wanted: db.PageRequest) -> List<Code> {
  var names = List<Code>(), after = copy wanted.after
  while names.size <= wanted.limit {
    batch = tx.page<Truck>(access.trucks(), "name", db.PageRequest { after, limit: 50 })
    fleet = records.part_of_fleet(edit tx, batch.items.map(truck => truck.name))
    for truck, _ in fleet.trucks {
      if Position.all.any(position => condition.needs_work(Wheel { truck, position }, fleet)) {
        names.push(truck)
      }
    }

    if batch.next is none { break }
    after = batch.next
  }

  names
}

fn show_truck(_: Crew, edit tx: Tx, name: Code) -> TruckView {
  fleet = records.part_of_fleet(edit tx, [name])
  view(error.found(fleet.trucks.get(name)), fleet)
}

pub data Warning is Json { position: Position, tire: Code, faults: List<Fault> }

// Has one for each of the truck's wheels that shows a fault. `fleet` needs all of its tires.
pub fn warnings_for(name: Code, fleet: Fleet) -> List<Warning> {
  truck = fleet.trucks.get(name) else panic("the truck was loaded")
  view(truck, fleet).wheels.filter_map(wheel => {
    if wheel.faults.is_empty() { return none }
    Warning { position: wheel.position, tire: try wheel.tire?.serial, faults: wheel.faults }
  })
}

data NewStatus is Json { status: Status }

data StatusReply is Json {
  name: Code,
  tire_size: TireSize,
  status: Status,
  warnings: List<Warning>,
}

StatusReply is row_ids.Searchable {
  skip name
  skip tire_size
  skip warnings
}

// Whether a truck with faults goes to work is up to the crew, so they're warned and not refused.
fn set_status(crew: Crew, edit tx: Tx, name: Code, new: NewStatus) -> StatusReply {
  records.change(edit tx, crew, [name], [], (edit draft) => {
    truck = error.found(draft.fleet.trucks.get(name))
    if new.status == :working and not condition.is_complete(name, draft.fleet.tires) {
      fail error.conflict("a truck needs all six tires to work", code: "truck_incomplete")
    }

    draft.set_status(name, new.status)
    warnings = warnings_for(name, draft.fleet)
    StatusReply { name, tire_size: truck.tire_size, status: new.status, warnings }
  })
}
