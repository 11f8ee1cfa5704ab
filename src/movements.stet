// The routes by which supply officers record where gear has gone.
import error
import format
import json { Json }
import sql { Row }
import time { Date }
import server/db { Page, Tx }
import server/http { Created, SignedIn }
import server/verbs { Verbs }
import ./access { Officer, User }
import ./amendments { Entry }
import ./papers { Handover, Issue, Kind, Line, MixedReturn, Paper }
import ./replay { Move, Shortfall }
import ./values { Paging }
import ./replay { Move, Shortfall }
import ./turns

pub fn add_routes(edit router: http.Router<User>) {
  turns.change(edit router, "POST /issues", record_issue)
  turns.change(edit router, "POST /handovers", record_handover)
  turns.change(edit router, "POST /returns", record_return)
  turns.change(edit router, "POST /amendments", amend)
  router.read("GET /movements", list_movements)
  router.query("GET /movements/:id", show_movement)
}

pub data Movement { id: Int, kind: Kind, on: Date, recorded_by: Int }
Movement is Json
Movement is Row { on as "moved_on" }

pub fn find(edit tx: Tx, id: Int) -> Movement {
  error.found(tx.find<Movement>(access.movements(), id))
}

pub data Waybill { movement: format.Flat<Movement>, lines: List<Line> }
Waybill is Json

// Lines that differ only in quantity are shown as one.
pub fn Waybill.new(movement: Movement, lines: [Line]) -> Waybill {
  merged = lines
    .group_by(line => Line { ..line, quantity: 0 })
    .map((line, alike) => Line { ..line, quantity: alike.sum(each => each.quantity) })

  Waybill { movement: format.Flat(movement), lines: merged }
}

fn list_movements(_: SignedIn<User>, paging: Paging) -> Page<Movement> {
  db.page<Movement>(access.movements(), "id desc", paging.page())
}

fn show_movement(_: SignedIn<User>, edit tx: Tx, id: Int) -> Waybill {
  movement = find(edit tx, id)
  lines = tx.all<Line>("select * from {access.lines()} where movement_id = {id} order by number")
  Waybill(movement, lines)
}

fn record_issue(officer: Officer, edit tx: Tx, new: Issue) -> Created<Waybill> {
  paper = new.checked(edit tx)
  record(officer, edit tx, paper)
}

fn record_handover(officer: Officer, edit tx: Tx, new: Handover) -> Created<Waybill> {
  paper = new.checked(edit tx)
  record(officer, edit tx, paper)
}

fn record_return(officer: Officer, edit tx: Tx, new: MixedReturn) -> Created<Waybill> {
  paper = new.checked(edit tx)
  record(officer, edit tx, paper)
}

pub fn what_is_lacking(move: Move) -> error.Sentence {
  Line { item_id, pump_id, from_fire_id, to_fire_id, .. } = move.line
  on = values.in_words(move.turn.on)
  gear: error.Sentence = if pump_id is some(id) { "pump {id}" } else { "enough of item {item_id}" }
  fire_id = from_fire_id else return "The warehouse wouldn't have {gear} for the issue of {on}."
  kind: Literal = if to_fire_id is none { "return" } else { "handover" }
  "Fire {fire_id} wouldn't have {gear} for the {kind} of {on}."
}

fn lacking(move: Move) -> error.Error {
  why = what_is_lacking(move)
  if move.line.from_fire_id is none { return error.conflict(why, code: "not_in_warehouse") }
  error.conflict(why, code: "not_held")
}

fn apply(officer: Officer, edit tx: Tx, withdrawn: [Int], entries: [Entry]) -> List<Waybill> {
  amendments.apply(officer, edit tx, withdrawn, entries) catch Shortfall(short) {
    fail lacking(short.move)
  }
}

fn record(officer: Officer, edit tx: Tx, paper: Paper) -> Created<Waybill> {
  Created(apply(officer, edit tx, [], [Entry { id: none, paper }])[0])
}

// With an id, it replaces that movement.
data WithId<T> { id: Int? = none, fields: format.Flat<T> }

type Listed = issue(WithId<Issue>) | handover(WithId<Handover>) | gear_return(WithId<MixedReturn>)

Listed is Json {
  tag = :member("kind")
  gear_return as "return"
}

fn Listed.id(self) -> Int? {
  match self {
    :issue(new) => new.id
    :handover(new) => new.id
    :gear_return(new) => new.id
  }
}

fn Listed.checked(self, edit tx: Tx) -> Entry {
  paper = match self {
    :issue(new) => new.fields.value.checked(edit tx)
    :handover(new) => new.fields.value.checked(edit tx)
    :gear_return(new) => new.fields.value.checked(edit tx)
  }

  if @id() is some(id) and find(edit tx, id).kind != paper.kind {
    fail error.bad_request("Movement {id} is of another kind.", code: "changed_kind")
  }

  Entry { id: @id(), paper }
}

data Amendment is Json { withdraw: List<Int> = [], record: List<Listed> = [] }
data Amended is Json { movements: List<Waybill> }

fn amend(officer: Officer, edit tx: Tx, new: Amendment) -> Created<Amended> {
  if new.withdraw.is_empty() and new.record.is_empty() {
    fail error.bad_request("List a movement to withdraw or record.", code: "empty_amendment")
  }

  var ids = Set<Int>()
  for id in new.withdraw + new.record.filter_map(listed => listed.id()) {
    if ids.has(id) {
      fail error.bad_request("Movement {id} is listed twice.", code: "listed_twice")
    }

    ids.add(id)
  }

  for id in new.withdraw { _ = find(edit tx, id) }
  entries = new.record.map(listed => listed.checked(edit tx))
  Created(Amended { movements: apply(officer, edit tx, new.withdraw, entries) })
}
