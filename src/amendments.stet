// Changes the movements. Whichever route a change comes by, only its end result is checked.
import time { Date }
import server/db { Tx }
import server/row
import ./access { Officer }
import ./ledger
import ./meter { Reading }
import ./movements { Movement, Waybill }
import ./papers { Kind, Line, Paper }
import ./picking { Turn }
import ./piles
import ./pumps
import ./replay { Move }
import ./values

// A paper to record, and the movement that it replaces if there is one.
pub data Entry { id: Int?, paper: Paper }

// Returns the entries' movements. Each id has to be a different movement's, of its entry's kind.
// This fails with a `replay.Shortfall` if some movement would then lack its gear.
pub fn apply(officer: Officer, edit tx: Tx, withdrawn: [Int], entries: [Entry]) -> List<Waybill> {
  old_ids = withdrawn + entries.filter_map(entry => entry.id)
  removed = remove_lines(officer, edit tx, old_ids)
  for id in withdrawn { piles.check_grades_stand(piles.of_return(edit tx, id), []) }

  listed_before =
    Set.of(removed.map(move => (move.turn.movement_id, move.line.item_id, move.line.pump_id)))
  var recorded = List<Waybill>(), added = List<Move>()
  for entry in entries {
    values.check_has_come(entry.paper.on)
    movement = save_movement(officer, edit tx, entry.id, entry.paper.kind, entry.paper.on)
    turn = Turn { on: movement.on, movement_id: movement.id }
    lines = lines_with_piles(officer, edit tx, movement.id, entry)
    for number, line in lines {
      is_new = not listed_before.has((movement.id, line.item_id, line.pump_id))
      added.push(Move { turn, number, line, is_new })
    }

    recorded.push(Waybill(movement, lines))
  }

  ledger.rearrange(officer, edit tx, removed, added)
  pumps.withdraw_readings(officer, edit tx, old_ids)
  read_meters(officer, edit tx, entries, recorded.map(waybill => waybill.movement.value.id))
  piles.remove_unlisted(officer, edit tx, removed.filter_map(move => move.line.pile_id))
  for id in withdrawn {
    tx.execute("delete from {officer.movements()} where id = {id}")
    tx.log_after_commit("account {officer.account_id} withdrew movement {id}")
  }

  recorded
}

fn remove_lines(officer: Officer, edit tx: Tx, ids: [Int]) -> List<Move> {
  if ids.is_empty() { return [] }
  tx.execute_all<Move>("delete from {officer.lines()} where movement_id = any({ids}) returning *")
}

// Only this gives a movement its day.
fn save_movement(officer: Officer, edit tx: Tx, replaced: Int?, kind: Kind, on: Date) -> Movement {
  id = replaced else return row.required(tx.execute_one<Movement>("""
    insert into {officer.movements()} (kind, moved_on, recorded_by)
    values ({kind}, {on}, {officer.account_id}) returning *
    """))
  tx.log_after_commit("account {officer.account_id} replaced movement {id}")
  row.required(tx.execute_one<Movement>("""
    update {officer.movements()} set moved_on = {on}, recorded_by = {officer.account_id}
    where id = {id} returning *
    """))
}

fn lines_with_piles(officer: Officer, edit tx: Tx, movement_id: Int, entry: Entry) -> List<Line> {
  if entry.paper.kind != :gear_return { return entry.paper.lines }
  saved = if entry.id is some(id) { piles.of_return(edit tx, id) } else { [] }
  piles.sort_into_piles(officer, edit tx, movement_id, saved, entry.paper.lines)
}

// They're taken in the movements' order, so it doesn't matter how those were listed.
fn read_meters(officer: Officer, edit tx: Tx, entries: [Entry], ids: [Int]) {
  positions = List.filled_by(entries.size, at => at)
  for at in positions.sorted_by(at => (entries[at].paper.on, ids[at])) {
    Paper { on, readings, .. } = entries[at].paper
    for line in readings {
      reading = Reading { hours: line.meter_hours, on }
      pumps.add_movement_reading(officer, edit tx, ids[at], line.pump_id, reading)
    }
  }
}
