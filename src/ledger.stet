// Keeps the lots as the movements' order gives them. A change takes back the later movements that
// it could affect, and plays them again. One that's made in date order affects none.
//
// Where an array is sent in a subquery, that's so that Postgres plans the statement only once.
// An `offset 0` keeps a subquery on its index, even when the table has grown since it was analyzed.
import sql { Row }
import time { Date }
import server/db { Tx }
import ./access { Officer }
import ./grading
import ./picking { Position }
import ./replay { Move, Opening, Outcome, SavedLot }
import ./turns
import ./whereabouts

// `removed` has just been deleted from the lines, and `added` takes its place. This fails with a
// `replay.Shortfall` if some movement would then lack its gear.
pub fn rearrange(officer: Officer, edit tx: Tx, removed: [Move], added: [Move]) {
  changed = removed + added
  starts = older_disorder(officer, edit tx) + changed.flat_map(move => hose_starts(move))
  later = later_hose(edit tx, Set.of(starts)) + later_pumps(edit tx, changed)
  if not later.is_empty() { turns.take_if_free(edit tx) }
  _ = tx.insert_all(officer.lines(), added)
  take_back(officer, edit tx, removed + later)

  moves = added + later
  if moves.is_empty() { return }
  opening = opening_for(edit tx, moves)
  save(officer, edit tx, opening, replay.play(opening, moves))

  old_piles = moves.filter(move => not move.is_new).filter_map(move => move.line.pile_id)
  grading.divide_again(officer, edit tx, Set.of(old_piles).keys())
}

// A fire's hose of one kind has to be worked out again from this position on.
data Start is Row { fire_id: Int, item_id: Int, position: Position }

fn hose_starts(move: Move) -> List<Start> {
  Move { position, line, .. } = move
  if line.pump_id is not none { return [] }
  [line.from_fire_id, line.to_fire_id].filter_map(end => Start {
    fire_id: try end,
    item_id: line.item_id,
    position,
  })
}

// What an older build left out of order is put right by the first change after the upgrade.
fn older_disorder(officer: Officer, edit tx: Tx) -> List<Start> {
  tx.execute_all<Start>("""
    delete from {officer.disorder()}
    returning fire_id, item_id, since as moved_on, 0::bigint as movement_id
    """)
}

// Once a fire's hose has changed, so may the next movement that takes any of it, and with that the
// hose at each of that movement's fires. A pile's lots are thus always made together, in order.
fn later_hose(edit tx: Tx, starts: Set<Start>) -> List<Move> {
  if starts.is_empty() { return [] }
  (fire_ids, item_ids) = (starts.map(start => start.fire_id), starts.map(start => start.item_id))
  (days, movement_ids) =
    (starts.map(start => start.position.on), starts.map(start => start.position.movement_id))
  tx.all<Move>("""
    with recursive changed (fire_id, item_id, moved_on, movement_id) as (
      select * from unnest(
        (select {fire_ids}::bigint[]), (select {item_ids}::bigint[]),
        (select {days}::date[]), (select {movement_ids}::bigint[]))
      union
      select ends.fire_id, changed.item_id, next.moved_on, next.movement_id
      from changed
        cross join lateral (
          select line.moved_on, line.movement_id from {access.lines()}
          where line.from_fire_id = changed.fire_id and line.item_id = changed.item_id
            and line.pump_id is null
            and (line.moved_on, line.movement_id) > (changed.moved_on, changed.movement_id)
          order by line.moved_on, line.movement_id limit 1) next
        cross join lateral (
          select distinct unnest(array[line.from_fire_id, line.to_fire_id]) as fire_id
          from {access.lines()}
          where line.movement_id = next.movement_id and line.item_id = changed.item_id) ends
      where ends.fire_id is not null)
    select later.* from (select distinct movement_id, item_id from changed) found
      cross join lateral (
        select * from {access.lines()}
        where line.movement_id = found.movement_id and line.item_id = found.item_id offset 0) later
    """)
}

fn later_pumps(edit tx: Tx, changed: [Move]) -> List<Move> {
  starts = changed.filter(move => move.line.pump_id is not none)
  if starts.is_empty() { return [] }
  pump_ids = starts.filter_map(move => move.line.pump_id)
  (days, movement_ids) =
    (starts.map(move => move.position.on), starts.map(move => move.position.movement_id))
  tx.all<Move>("""
    select later.* from (
        select distinct on (pump_id) *
        from unnest((select {pump_ids}::bigint[]), (select {days}::date[]),
          (select {movement_ids}::bigint[])) as changed (pump_id, moved_on, movement_id)
        order by pump_id, moved_on, movement_id) earliest
      cross join lateral (
        select * from {access.lines()}
        where line.pump_id = earliest.pump_id
          and (line.moved_on, line.movement_id) > (earliest.moved_on, earliest.movement_id)
        offset 0) later
    """)
}

data Removed is Row { id: Int, source_id: Int?, quantity: Int }

// The lots go before their sources are refilled, or a pump would briefly be at two fires.
fn take_back(officer: Officer, edit tx: Tx, moves: [Move]) {
  if moves.is_empty() { return }
  movement_ids = moves.map(move => move.position.movement_id)
  (item_ids, pump_ids) =
    (moves.map(move => move.line.item_id), moves.map(move => move.line.pump_id else 0))
  removed = tx.execute_all<Removed>("""
    delete from {officer.lots()}
    where movement_id = any({Set.of(movement_ids)})
      and (movement_id, item_id, coalesce(pump_id, 0)) in (
        select * from unnest((select {movement_ids}::bigint[]), (select {item_ids}::bigint[]),
          (select {pump_ids}::bigint[])))
    returning id, source_id, quantity
    """)

  var refills = Map<Int, Int>()
  for lot in removed {
    refills.get_or_insert(lot.source_id else continue, 0) += lot.quantity
  }

  for lot in removed { _ = refills.swap_remove(lot.id) }
  for id, quantity in refills {
    tx.execute("update {officer.lots()} set held = held + {quantity} where id = {id}")
  }
}

fn opening_for(edit tx: Tx, moves: [Move]) -> Opening {
  var opening = Opening { lots: lots_to_take_from(edit tx, moves) }
  for move in moves {
    pump_id = move.line.pump_id else continue
    if move.line.from_fire_id is none and not opening.pump_places.has(pump_id) {
      opening.pump_places[pump_id] = whereabouts.of_pump(edit tx, pump_id).place
    }

    pile_id = move.line.pile_id else continue
    opening.pile_places[pile_id] = if move.is_new {
      :awaiting_grade
    } else {
      whereabouts.after_pile(edit tx, pile_id)
    }
  }

  opening
}

fn lots_to_take_from(edit tx: Tx, moves: [Move]) -> List<SavedLot> {
  stocks = Set.of(moves.filter_map(move => (try move.line.from_fire_id, move.line.item_id)))
  if stocks.is_empty() { return [] }
  (fire_ids, item_ids) = (stocks.map(stock => stock.0), stocks.map(stock => stock.1))
  pump_ids = moves.filter_map(move => move.line.pump_id)
  tx.all<SavedLot>("""
    select found.*, found.arrived_on as moved_on
    from unnest((select {fire_ids}::bigint[]), (select {item_ids}::bigint[]))
        as stock (fire_id, item_id)
      cross join lateral (
        select * from {access.lots()}
        where lot.fire_id = stock.fire_id and lot.item_id = stock.item_id and lot.held > 0
          and (lot.pump_id is null or lot.pump_id = any((select {pump_ids}::bigint[])::bigint[]))
        offset 0) found
    order by found.arrived_on, found.movement_id, found.id
    """)
}

data NewLot is Row {
  id: Int,
  movement_id: Int,
  source_id: Int?,
  fire_id: Int?,
  pile_id: Int?,
  item_id: Int,
  pump_id: Int?,
  arrived_on: Date,
  quantity: Int,
  held: Int,
}

// Ids rise in the order of arrival, which keeps a pump's lots and a pile's chains in their order.
fn save(officer: Officer, edit tx: Tx, opening: Opening, outcome: Outcome) {
  for number, saved in opening.lots {
    held = outcome.held[number]
    if held == saved.lot.held { continue }
    tx.execute("update {officer.lots()} set held = {held} where id = {saved.lot.id}")
  }

  count = outcome.arrivals.size
  new_ids =
    tx.execute_all<Int>("select nextval('lot_id_seq') from generate_series(1, (select {count}))")
  ids = opening.lots.map(saved => saved.lot.id) + new_ids.sorted()
  var lots = List<NewLot>()
  for at, arrival in outcome.arrivals {
    Move { position, line, .. } = arrival.move
    number = opening.lots.size + at
    lots.push(NewLot {
      id: ids[number],
      movement_id: position.movement_id,
      source_id: arrival.source.map(source => ids[source]),
      fire_id: line.to_fire_id,
      pile_id: line.pile_id,
      item_id: line.item_id,
      pump_id: line.pump_id,
      arrived_on: position.on,
      quantity: arrival.quantity,
      held: outcome.held[number],
    })
  }

  _ = tx.insert_all(officer.lots(), lots)
}
