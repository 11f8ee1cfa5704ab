// An amendment withdraws, replaces and records several movements as one change.
import error
import format
import json { Json }
import server/db { Tx }
import server/http { Created }
import ./access { Officer, User }
import ./movements { Entry, Waybill }
import ./papers { Handover, Issue, MixedReturn }
import ./replay { Shortfall }
import ./turns

pub fn add_routes(edit router: http.Router<User>) {
  turns.change(edit router, "POST /amendments", record_amendment)
}

// With an id, it replaces that movement.
data WithId<T> { id: Int? = none, fields: format.Flat<T> }

type Listed = issue(WithId<Issue>) | handover(WithId<Handover>) | gear_return(WithId<MixedReturn>)

Listed is Json {
  tag = :member("kind")
  gear_return as "return"
}

fn Listed.id(self) -> Int? {
  match self {
    :issue(new) => new.id
    :handover(new) => new.id
    :gear_return(new) => new.id
  }
}

fn Listed.checked(self, edit tx: Tx) -> Entry {
  paper = match self {
    :issue(new) => new.fields.value.checked(edit tx)
    :handover(new) => new.fields.value.checked(edit tx)
    :gear_return(new) => new.fields.value.checked(edit tx)
  }

  if @id() is some(id) and movements.find(edit tx, id).kind != paper.kind {
    fail error.bad_request("Movement {id} is of another kind.", code: "changed_kind")
  }

  Entry { id: @id(), paper }
}

data Amendment is Json { withdraw: List<Int> = [], record: List<Listed> = [] }
data Amended is Json { movements: List<Waybill> }

fn record_amendment(officer: Officer, edit tx: Tx, new: Amendment) -> Created<Amended> {
  if new.withdraw.is_empty() and new.record.is_empty() {
    fail error.bad_request("List a movement to withdraw or record.", code: "empty_amendment")
  }

  var ids = Set<Int>()
  for id in new.withdraw + new.record.filter_map(listed => listed.id()) {
    if ids.has(id) {
      fail error.bad_request("Movement {id} is listed twice.", code: "listed_twice")
    }

    ids.add(id)
  }

  for id in new.withdraw { _ = movements.find(edit tx, id) }
  entries = new.record.map(listed => listed.checked(edit tx))
  recorded = movements.apply(officer, edit tx, new.withdraw, entries) catch Shortfall(short) {
    fail movements.lacking(short.move)
  }

  Created(Amended { movements: recorded })
}
