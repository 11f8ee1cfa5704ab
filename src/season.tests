// Plays a random season on the server and on a plain model, which follows every piece by itself.
import json { Json }
import keys
import random
import time
import server/scenarios { Reply }
import ./scene {
  add_fire, add_item, add_pump, admin, amend, ask_for, gear_at, handover, hose, issue, mixed_return,
  pump, refusal, set_status, test_keys, with_server,
}
import ./matching { HoseProposal, PumpProposal }
import ./sharing { Chain, Charge }
import ./values { Usd }

with scenarios
with Keys, keys.KeyChecks = test_keys()

// ## The model

const fire_ids: List<Int> = [1, 2, 3, 4]
const hose_items: List<Int> = [1, 2]
const pump_ids: List<Int> = [1, 2, 3, 4, 5, 6, 7, 8]

// Item 3 is the model of the odd pumps, and item 4 of the even ones.
fn model_of(pump_id: Int) -> Int { 4 - pump_id % 2 }

type Place = fire(Int) | pile(Int)

data Stop { movement_id: Int, place: Place, day: Int }

// A length of hose or a pump, on one trip from the warehouse.
data Piece { item_id: Int, pump_id: Int?, stops: List<Stop> = [] }

fn Piece.last_stop(self) -> Stop { @stops[@stops.size - 1] }

fn Piece.days_at(self, fire_id: Int) -> Int {
  var days = 0
  for at in 1..@stops.size {
    if @stops[at - 1].place == :fire(fire_id) {
      days += max(@stops[at].day - @stops[at - 1].day, 1)
    }
  }

  days
}

fn Piece.days_out(self) -> Int { fire_ids.sum(fire_id => @days_at(fire_id)) }

// What a movement asks for from one place.
data Line { item_id: Int, pump_id: Int?, quantity: Int, meter_hours: Int = 0 }

// A movement as it was sent. Each load has the fire that it came from, and the warehouse is none.
// A return's piles are known by their item and pump, once the server has named them.
data Paper {
  id: Int,
  day: Int,
  to: Int?,
  loads: List<(Int?, Line)>,
  pile_ids: Map<(Int, Int?), Int> = Map(),
}

fn Paper.kind(self) -> Str {
  if @to is none { "return" } else if @loads[0].0 is none { "issue" } else { "handover" }
}

// The first movement that lacks its gear.
data Lack { paper: Paper }

data Cost is Json {
  id: Int,
  kind: Text,
  quantity: Int,
  amount: Usd,
  at_fire_id: Int?,
  charges: List<Charge>,
}

fn Cost.owed_by(self, fire_id: Int) -> Usd {
  @charges.filter(charge => charge.fire_id == fire_id).sum(charge => charge.amount)
}

data Grade { is_lost: Bool, costs: List<Cost> }
data Adjustment is Json { cost_id: Int, pile_id: Int, kind: Text, before: Usd, after: Usd }

// A meter's reading. If it has a time, `age` is how many hours old that is, rounded up.
data Note { hours: Int, day: Int, age: Int? = none, movement_id: Int? = none }

// `notes` has the latest correction, and then the readings that were taken since and still stand.
data Gauge { notes: List<Note>, serviced_at: Int, correction_days: List<Int> }

fn Gauge.hours(self) -> Int {
  @notes.map(note => note.hours).max() else panic("it has a note")
}

fn Gauge.day(self) -> Int {
  @notes.map(note => note.day).max() else panic("it has a note")
}

// Every pump's interval is 500 hours.
fn Gauge.hours_left(self) -> Int { 500 - (@hours() - @serviced_at) }

// It's always day 29, in its 24th hour at the date line.
fn age_of(day: Int) -> Int { 24 * (30 - day) }

// A time doesn't count if a higher reading came before it.
fn Gauge.sure_hours_left(self) -> Int {
  var unread = age_of(@day())
  for at, note in @notes {
    if note.age is some(age) and @notes[..at].all(earlier => earlier.hours <= note.hours) {
      unread = min(unread, age)
    }
  }

  @hours_left() - unread
}

fn Gauge.would_run_backward(self, hours: Int, day: Int) -> Bool {
  (day > @day() and hours < @hours()) or (day < @day() and hours > @hours())
}

fn Gauge.doubts(self, day: Int) -> Bool { @correction_days.any(corrected => day <= corrected) }

data Need is Json { quantity: Int, pump_hours: Int? }

type Season {
  rng: random.Rng,
  papers: List<Paper> = [],  // in the order that they were sent
  pieces: List<Piece> = [],
  grades: Map<Int, Grade> = Map(),
  adjustments: Map<Int, List<Adjustment>> = Map(),  // by fire
  gauges: Map<Int, Gauge> = Map(),
  needs: Map<(Int, Int), Need> = Map(),  // by fire and item
  winding_down: Set<Int> = Set(),
  seen: Set<Text> = Set(),  // each kind of step and how it ended
}

fn Season.pieces_at(self, place: Place) -> List<Piece> {
  @pieces.filter(piece => piece.last_stop().place == place)
}

fn Season.pile_ids(self) -> List<Int> {
  Set.of(@pieces.filter_map(piece => if piece.last_stop().place is :pile(id) {
    some(id)
  } else {
    none
  })).keys()
}

// Follows every piece from the season's first day. `new_issues` has a movement's id and a pump's.
fn Season.follow(self, papers: [Paper], new_issues: [(Int, Int?)]) -> List<Piece> {
  var pieces = List<Piece>(), waiting = Map<(Int, Int, Int?), Deque<Int>>()
  for paper in papers.sorted_by(each => (each.day, each.id)) {
    for (from, line) in paper.loads {
      Line { item_id, pump_id, quantity, .. } = line
      if from is none and pump_id is some(id) {
        last = pieces.last_where(piece => piece.pump_id == id)
        is_new = new_issues.has((paper.id, pump_id))
        if last is some(piece) and not @is_in_stock(piece, is_new) { fail Lack { paper } }
      }

      // A pile that the server hasn't named yet is 0.
      place: Place = if paper.to is some(to) {
        :fire(to)
      } else {
        :pile(paper.pile_ids.get((item_id, pump_id)) else 0)
      }

      for _ in 0..quantity {
        if from is none { pieces.push(Piece { item_id, pump_id }) }
        at = if from is some(fire_id) {
          waiting.get_or_insert((fire_id, item_id, pump_id), Deque()).pop_front()
            else fail Lack { paper }
        } else {
          pieces.size - 1
        }

        pieces[at].stops.push(Stop { movement_id: paper.id, place, day: paper.day })
        if paper.to is some(to) {
          waiting.get_or_insert((to, item_id, pump_id), Deque()).push_back(at)
        }
      }
    }
  }

  pieces
}

fn Season.last_place(self, pump_id: Int) -> Stop? {
  (try @pieces.last_where(piece => piece.pump_id == pump_id)).last_stop()
}

fn Season.is_in_stock(self, piece: Piece, is_new: Bool) -> Bool {
  :pile(id) = piece.last_stop().place else return false
  if @grades.get(id) is some(grade) { not grade.is_lost } else { not is_new }
}

fn Season.held(self, fire_id: Int, item_id: Int) -> Int {
  @pieces_at(:fire(fire_id)).count(piece => piece.item_id == item_id)
}

fn Season.spare(self, fire_id: Int, item_id: Int) -> Int {
  if @winding_down.has(fire_id) { @held(fire_id, item_id) } else { 0 }
}

fn Season.lacking(self, fire_id: Int, item_id: Int) -> Int {
  need = @needs.get((fire_id, item_id)) else return 0
  if @winding_down.has(fire_id) { 0 } else { max(need.quantity - @held(fire_id, item_id), 0) }
}

// A piece's chance of being among the lost grows with its days out, up to certainty.
fn chances_of_loss(pile: [Piece], lost: Int) -> List<F64> {
  var low = 0.0, rate = 1.0
  for _ in 0..50 {
    middle = (low + rate) / 2.0
    expected = pile.sum(piece => min(middle * F64(piece.days_out()), 1.0))
    if expected < F64(lost) { low = middle } else { rate = middle }
  }

  pile.map(piece => min(rate * F64(piece.days_out()), 1.0))
}

// Each lost piece has to have been at the named fire. For other damage, some piece has to.
fn could_be_at(named: Int?, kind: Str, quantity: Int, pile: [Piece]) -> Bool {
  fire_id = named else return true
  there = pile.filter(piece => piece.days_at(fire_id) > 0)
  if kind == "loss" { there.size >= quantity } else { not there.is_empty() }
}

// Returns the refusal that these papers should get if a grade would then name the wrong fire.
fn Season.name_in(self, papers: [Paper]) -> Str? {
  from constants

  piles = @follow(papers, []).group_by(piece => piece.last_stop().place)
  for id, grade in @grades {
    for cost in grade.costs {
      if not could_be_at(cost.at_fire_id, cost.kind, cost.quantity, piles[:pile(id)]) {
        return "409 not_at_fire"
      }
    }
  }

  none
}

// ## The steps

// Expects a refusal if the model has one, and returns whether the step went through.
fn Season.ended(edit self, step: Str, reply: Reply, refused: Str?) -> Bool {
  // Few changes of movements upset a name, so those count as one kind of step.
  kind = if step != "grade" and refused is some("409 not_at_fire") { "movement" } else { step }
  @seen.add("{kind}: {refused else "done"}")
  if refused is some(why) { expect refusal(reply) == why } else { expect reply.status() < 300 }
  refused is none
}

fn Season.some_fire(edit self) -> Int { 1 + @rng.below(fire_ids.size) }

fn Season.other_fire(edit self, not_this: Int) -> Int {
  1 + (not_this + @rng.below(fire_ids.size - 1)) % fire_ids.size
}

fn Season.some_hose(edit self, most: Int) -> Line {
  Line { item_id: 1 + @rng.below(hose_items.size), pump_id: none, quantity: 1 + @rng.below(most) }
}

fn Season.some_pump(edit self) -> Int { 1 + @rng.below(pump_ids.size) }

// Its meter has run on, unless there's already a later reading.
fn Season.pump_line(edit self, id: Int, day: Int) -> Line {
  run = if day < @gauges[id].day() { 0 } else { @rng.below(60) }
  Line { item_id: model_of(id), pump_id: id, quantity: 1, meter_hours: @gauges[id].hours() + run }
}

// The gauges as they'd be if the movements in `gone` had never been sent, and `papers` then were.
// Returns none if a meter would run backward.
fn Season.gauges_after(self, gone: [Int], papers: [Paper]) -> Map<Int, Gauge>? {
  var gauges = @gauges
  for _, edit gauge in gauges {
    gauge.notes.retain(note => not (note.movement_id is some(id) and gone.has(id)))
  }

  for paper in papers.sorted_by(each => (each.day, each.id)) {
    for (_, line) in paper.loads {
      id = line.pump_id else continue
      if gauges[id].doubts(paper.day) { continue }
      if gauges[id].would_run_backward(line.meter_hours, paper.day) { return none }
      gauges[id].notes.push(Note { hours: line.meter_hours, day: paper.day, movement_id: paper.id })
    }
  }

  gauges
}

fn Season.note_meters(edit self, gone: [Int], papers: [Paper]) {
  gauges = @gauges_after(gone, papers) else panic("that change would have been refused")
  if gauges.any((id, gauge) => gauge.hours() < @gauges[id].hours()) {
    @seen.add("meter wound back")
  }

  @gauges = gauges
}

// Half of the time it's a pump that's at that fire, if there is one.
fn Season.some_line(edit self, fire_id: Int, day: Int) -> Line {
  here = @pieces_at(:fire(fire_id)).filter_map(piece => piece.pump_id)
  if @rng.below(2) == 0 and @rng.choice(here) is some(id) { return @pump_line(id, day) }
  @some_hose(6)
}

fn Line.listed(self) -> Text {
  if @pump_id is some(id) { pump(id, @meter_hours) } else { hose(@item_id, @quantity) }
}

// Higher than any id that the server has given.
const unsaved = 1_000_000

fn Season.some_issue(edit self, day: Int) -> Paper {
  to = @some_fire()
  line = if @rng.below(2) == 0 { @pump_line(@some_pump(), day) } else { @some_hose(20) }
  Paper { id: unsaved, day, to, loads: [(none, line)] }
}

fn Season.some_handover(edit self, day: Int) -> Paper {
  from = @some_fire()
  Paper { id: unsaved, day, to: @other_fire(from), loads: [(some(from), @some_line(from, day))] }
}

fn Season.some_return(edit self, day: Int) -> Paper {
  first = @some_fire()
  second = @other_fire(first)
  var loads = [(some(first), @some_line(first, day)), (some(second), @some_line(second, day))]
  if @rng.below(2) == 0 and loads[0].1.pump_id is none { loads[1].1 = loads[0].1 }  // a mixed pile
  Paper { id: unsaved, day, to: none, loads: copy loads[..] }
}

// The days count from February 1, so a scene starts on day 29.
fn date_of(day: Int) -> Text {
  if day == 29 { "2027-03-01" } else { "2027-02-{day.zero_pad(2)}" }
}

fn Paper.written(self) -> scene.Paper {
  on = date_of(@day)
  to = @to else return mixed_return(on, @loads.map(((from, line)) => (from else 0, line.listed())))
  (from, line) = @loads[0]
  if from is some(id) { handover(id, to, on, line.listed()) } else { issue(to, on, line.listed()) }
}

data Returned is Json { item_id: Int, pump_id: Int?, pile_id: Int? }
data Waybill is Json { id: Int, lines: List<Returned> }

// Takes in a paper that the server has saved.
fn Season.file(edit self, paper: Paper, waybill: Waybill) {
  piles = waybill.lines.filter_map(line => ((line.item_id, line.pump_id), try line.pile_id))
  @papers.retain(each => each.id != waybill.id)
  @papers.push(Paper { ..paper, id: waybill.id, pile_ids: Map.of_pairs(piles) })
}

// Returns the refusal that these papers should get, and expects the reply to name the one at fault.
fn Season.lack_in(edit self, papers: [Paper], new_issues: [(Int, Int?)], reply: Reply) -> Str? {
  _ = @follow(papers, new_issues) catch e {
    expect reply.contains("the {e.paper.kind()} of {date_of(e.paper.day)}")
    if e.paper.id < unsaved { @seen.add("a saved movement would lack its gear") }
    return if e.paper.kind() == "issue" { "409 not_in_warehouse" } else { "409 not_held" }
  }

  none
}

fn Season.record(edit self, paper: Paper) {
  reply = paper.written().send()
  papers = @papers + [paper]
  refused = @lack_in(papers, [(unsaved, paper.loads[0].1.pump_id)], reply) else @name_in(papers)
  if not @ended(paper.kind(), reply, refused) { return }
  @file(paper, json.decode<Waybill>(reply.body))
  @note_meters([], copy @papers.last_items(1))
  @follow_again()
}

fn Paper.as_listed(self) -> scene.Paper {
  if @id < unsaved { @written().replacing(@id) } else { @written() }
}

fn Paper.count_of(self, item_id: Int, pump_id: Int?) -> Int {
  @loads
    .filter(((_, line)) => (line.item_id, line.pump_id) == (item_id, pump_id))
    .sum(((_, line)) => line.quantity)
}

fn Season.some_paper(edit self, day: Int) -> Paper {
  match @rng.below(3) {
    0 => @some_issue(day)
    1 => @some_handover(day)
    else => @some_return(day)
  }
}

// It has another day, another fire or other gear.
fn Season.altered(edit self, take paper: Paper) -> Paper {
  var new = paper
  match @rng.below(4) {
    0 => if new.to is some(to) {
      new.to = @other_fire(new.loads[0].0 else to)
    } else {
      new.loads[0].0 = @some_fire()
    }
    1 => new.loads[0].1 = if @rng.below(3) == 0 {
      @pump_line(@some_pump(), new.day)
    } else {
      @some_hose(6)
    }
    else => new.day = (new.day - 4 + @rng.below(7)).clamp(1, 29)
  }

  new
}

// Whether these papers would remove a graded pile, or alter its quantity.
fn Season.upsets_a_grade(self, papers: [Paper]) -> Bool {
  @papers.any(was => was.pile_ids.any(((item_id, pump_id), pile_id) => {
    @grades.has(pile_id) and not papers.any(now => {
      now.id == was.id and now.count_of(item_id, pump_id) == was.count_of(item_id, pump_id)
    })
  }))
}

fn Season.amend(edit self, day: Int) {
  var withdrawn = List<Int>(), listed = List<Paper>(), kept = copy @papers
  for at in 0..1 + @rng.below(3) {
    choice = @rng.below(5)
    if choice < 2 or kept.is_empty() {
      listed.push(Paper { ..@some_paper(day), id: unsaved + at })
      continue
    }

    // Few papers are graded returns, so those get an extra chance.
    graded = kept.find_last_where(each => each.pile_ids.any((_, id) => @grades.has(id)))
    paper = kept.swap_remove(
      if choice == 4 and graded is some(found) { found } else { @rng.below(kept.size) }
    )
    if choice == 2 { withdrawn.push(paper.id) } else { listed.push(@altered(paper)) }
  }

  // Each meter shows about what it last did, which some days can't fit.
  var new_issues = List<(Int, Int?)>()
  for edit paper in listed {
    for edit load in paper.loads {
      id = load.1.pump_id else continue
      load.1.meter_hours = max(@gauges[id].hours() + 10 * (@rng.below(3) - 1), 0)
      if not @papers.any(was => was.id == paper.id and was.count_of(model_of(id), id) > 0) {
        new_issues.push((paper.id, id))
      }
    }
  }

  reply = amend(withdrawn, listed.map(paper => paper.as_listed()))
  gone = withdrawn + listed.map(paper => paper.id)
  backward: Str? = if @gauges_after(gone, listed) is none { "409 meter_backward" } else { none }
  refused: Str? = if @upsets_a_grade(kept + listed) {
    "409 already_graded"
  } else {
    @lack_in(kept + listed, new_issues, reply) else @name_in(kept + listed) else backward
  }

  if not @ended("amend", reply, refused) { return }
  @papers.retain(paper => not withdrawn.has(paper.id))
  for at, waybill in json.decode<List<Waybill>>(reply.json_at("movements")) {
    expect listed[at].id >= unsaved or listed[at].id == waybill.id
    for line in waybill.lines {
      kept_pile = listed[at].pile_ids.get((line.item_id, line.pump_id)) else continue
      expect line.pile_id == kept_pile
      if @grades.has(kept_pile) { @seen.add("graded return replaced") }
    }

    @file(listed[at], waybill)
  }

  @note_meters(gone, copy @papers.last_items(listed.size))
  @follow_again()
}

// The papers have changed, so any grade whose pieces came another way has new charges.
fn Season.follow_again(edit self) {
  before = @pieces.group_by(piece => piece.last_stop().place)
  @pieces = @follow(@papers, [])
  after = @pieces.group_by(piece => piece.last_stop().place)
  for place, pile in after {
    if place is :pile(id) and (before.get(place) else []) != pile { check_chains(id, pile) }
  }

  var changes = List<(Int, Cost, Cost)>()
  for id, edit grade in @grades {
    if before[:pile(id)] == after[:pile(id)] { continue }
    costs = checked_costs(admin().get("/piles/{id}/grade"), after[:pile(id)])
    expect costs.map(cost => Cost { ..cost, charges: [] })
      == grade.costs.map(cost => Cost { ..cost, charges: [] })
    for at, cost in costs { changes.push((id, grade.costs[at], cost)) }
    grade.costs = costs
  }

  for (pile_id, was, now) in changes.sorted_by(change => change.1.id) {
    if was != now { @seen.add("cost divided again") }
    if now.at_fire_id is not none { @seen.add("name kept in a rearranged pile") }
    @adjust(pile_id, was, now)
  }
}

fn Piece.route(self) -> List<(Int, Int)> {
  List.filled_by(@stops.size - 1, at => {
    :fire(fire_id) = @stops[at].place else panic("only the last stop is a pile")
    (fire_id, max(@stops[at + 1].day - @stops[at].day, 1))
  })
}

fn check_chains(pile_id: Int, pile: [Piece]) {
  chains = json.decode<List<Chain>>(admin().get("/piles/{pile_id}").json_at("chains"))
  routes = chains.flat_map(chain => {
    List.filled(chain.quantity, chain.stays.map(stay => (stay.fire_id, Int(stay.days))))
  })

  expect routes.sorted() == pile.map(piece => piece.route()).sorted()
}

fn Season.adjust(edit self, pile_id: Int, was: Cost, now: Cost) {
  for fire_id in fire_ids {
    (before, after) = (was.owed_by(fire_id), now.owed_by(fire_id))
    if before == after { continue }
    @adjustments.get_or_insert(fire_id, [])
      .push(Adjustment { cost_id: was.id, pile_id, kind: was.kind, before, after })
  }
}

fn Season.grade_some_pile(edit self) {
  id = @rng.choice(@pile_ids().filter(each => not @grades.has(each))) else return
  pile = @pieces_at(:pile(id))

  // Only a large loss, among pieces that were out for different times, can reach a limit.
  is_uneven = pile.any(piece => piece.days_out() != pile[0].days_out())
  is_lost = is_uneven or @rng.below(if pile[0].pump_id is none { 2 } else { 3 }) == 0
  @grade_pile(id, is_lost)
}

// One finding in three names a fire, which is usually one that some of the pile was at.
fn Season.some_name(edit self, pile: [Piece]) -> Int? {
  if @rng.below(3) > 0 { return none }
  if @rng.below(5) == 0 { return @some_fire() }
  pile[@rng.below(pile.size)].route()[0].0
}

fn Season.grade_pile(edit self, id: Int, is_lost: Bool) {
  pile = @pieces_at(:pile(id))
  kinds: List<Str> = if is_lost { ["cleaning", "repair", "loss"] } else { ["cleaning", "repair"] }
  quantity = if @rng.below(2) == 0 { max(pile.size - 1, 1) } else { 1 + @rng.below(pile.size) }
  dollars = 1000 + @rng.below(9000)
  named = kinds.map(kind => (kind, @some_name(pile)))
  var findings = json.object()
  for (kind, at) in named {
    var finding = json.object().put("quantity", quantity).put("cost", dollars)
    if at is some(fire_id) { finding = finding.put("at_fire_id", fire_id) }
    findings = findings.object(kind, finding)
  }

  reply = admin().post("/piles/{id}/grade", findings.finish())
  refused: Str? = if is_lost and @is_out_again(id) {
    "409 moved_again"
  } else if named.any(((kind, at)) => not could_be_at(at, kind, quantity, pile)) {
    "409 not_at_fire"
  } else {
    none
  }

  if not @ended("grade", reply, refused) { return }
  if @is_out_again(id) { @seen.add("grade of a pump that's out again") }

  costs = checked_costs(reply, pile)
  expect costs.map(cost => (cost.kind, cost.quantity, cost.amount.units, cost.at_fire_id))
    == named.map(((kind, at)) => (copy kind, quantity, 100 * dollars, at))
  if is_lost and pile[0].pump_id is not none { @seen.add("lost pump") }
  is_shared = costs.any(cost => cost.kind == "loss" and cost.at_fire_id is none)
  if is_shared and quantity < pile.size and chances_of_loss(pile, quantity).has(1.0) {
    @seen.add("loss at a limit")
  }

  @grades[id] = Grade { is_lost, costs }
  if costs.any(cost => cost.at_fire_id is not none) and @rng.below(2) == 0 { @displace(pile) }
}

// Few late papers change where a pile's hose has been, but an early issue to its last fire does.
fn Season.displace(edit self, pile: [Piece]) {
  Piece { item_id, pump_id, .. } = pile[0]
  if pump_id is not none { return }
  (to, _) = pile[0].route().last() else panic("a piece goes to a fire before it's returned")
  line = Line { item_id, pump_id, quantity: pile.size }
  @record(Paper { id: unsaved, day: 1, to, loads: [(none, line)] })
}

fn checked_costs(grade: Reply, pile: [Piece]) -> List<Cost> {
  costs = json.decode<List<Cost>>(grade.json_at("costs"))
  for cost in costs {
    if cost.at_fire_id is some(fire_id) {
      expect cost.charges == [Charge { fire_id, amount: cost.amount }]
      continue
    }

    weights = if cost.kind == "loss" {
      chances_of_loss(pile, cost.quantity)
    } else {
      pile.map(piece => F64(piece.days_out()))
    }

    expect cost.charges.sum(charge => charge.amount) == cost.amount
    expect_shares(cost.charges, pile, weights, cost.amount.units)
  }

  costs
}

// Each piece bears the cost by its weight, and passes that on to its fires by their days.
fn expect_shares(charges: [Charge], pile: [Piece], weights: [F64], cents: Int) {
  users = fire_ids.filter(fire_id => pile.any(piece => piece.days_at(fire_id) > 0))
  expect charges.map(charge => charge.fire_id) == users
  for charge in charges {
    var share = 0.0
    for at, piece in pile {
      share += weights[at] * F64(piece.days_at(charge.fire_id)) / F64(piece.days_out())
    }

    expect (F64(charge.amount.units) - F64(cents) * share / weights.sum()).abs() < 1.0
  }
}

fn Season.is_out_again(self, pile_id: Int) -> Bool {
  pump_id = @pieces_at(:pile(pile_id))[0].pump_id else return false
  @last_place(pump_id)?.place != some(Place.pile(pile_id))
}

fn Season.withdraw_grade(edit self, id: Int) {
  _ = @ended("withdraw a grade", admin().delete("/piles/{id}/grade"), none)
  grade = @grades.swap_remove(id) else panic("that pile has a grade")
  for cost in grade.costs { @adjust(id, cost, Cost { ..cost, charges: [] }) }
}

fn Season.return_of(self, pile_id: Int) -> Int {
  @pieces_at(:pile(pile_id))[0].last_stop().movement_id
}

// Few piles are of a pump that's out again, so those get an extra chance.
fn Season.withdraw_some_grade(edit self) {
  wants_pump = @rng.below(2) == 0
  id = @rng.choice(@grades.keys().filter(each => not wants_pump or @is_out_again(each))) else return
  @withdraw_grade(id)
  if not @is_out_again(id) { return }

  // Once its return has no grade left, try what the later issue alone rules out.
  for other in @grades.keys().filter(each => @return_of(each) == @return_of(id)) {
    @withdraw_grade(other)
  }

  @withdraw_movement(@return_of(id))
  @grade_pile(id, is_lost: true)
}

fn Season.withdraw_movement(edit self, id: Int) {
  paper = @papers.first_where(each => each.id == id) else panic("that movement was saved")
  (pile_ids, others) = (paper.pile_ids.values(), @papers.filter(each => each.id != id))
  has_moved_on = @pieces.any(piece => {
    piece.stops.any(stop => stop.movement_id == id) and piece.last_stop().movement_id != id
  })

  reply = admin().delete("/movements/{id}")
  refused: Str? = if pile_ids.any(pile_id => @grades.has(pile_id)) {
    "409 already_graded"
  } else if @lack_in(others, [], reply) is not none {
    if pile_ids.any(pile_id => @is_out_again(pile_id)) {
      @seen.add("return of a pump that's out again")
    }

    "409 moved_again"
  } else {
    @name_in(others)
  }

  if not @ended("withdraw a movement", reply, refused) { return }
  if has_moved_on { @seen.add("withdrawn though its gear had moved on") }
  @papers = others
  @note_meters([id], [])
  @follow_again()
}

fn end_of_hour() -> Moment {
  time.parse("2027-03-01T10:00:00Z") else panic("that's a moment")
}

fn Season.read_or_service(edit self, day: Int) {
  (id, is_service) = (@some_pump(), @rng.below(2) == 0)
  last = @gauges[id]
  hours = max(last.hours() - 50 + @rng.below(300), 0)
  var body = json.object().put("meter_hours", hours).put("on", date_of(day))

  // A day lasts 50 hours, from the first zone to the last.
  age = if not is_service and @rng.below(3) > 0 {
    some(max(age_of(day) - @rng.below(50), 1))
  } else {
    none
  }

  if age is some(hours_old) { body = body.put("at", end_of_hour() - 1h * hours_old) }
  reply =
    admin().post("/pumps/{id}/{if is_service { "services" } else { "readings" }}", body.finish())
  refused: Str? = if is_service and last.doubts(day) {
    "409 before_correction"
  } else if last.would_run_backward(hours, day) {
    "409 meter_backward"
  } else {
    none
  }

  if not @ended("meter", reply, refused) { return }
  @gauges[id].notes.push(Note { hours, day, age })
  if is_service { @gauges[id].serviced_at = max(last.serviced_at, hours) }
}

fn Season.correct(edit self, id: Int, day: Int) {
  serviced_at = @rng.below(900)
  hours = serviced_at + if @rng.below(4) == 0 { 500 } else { @rng.below(100) }
  reply = scene.correct_meter(id, hours, date_of(day), serviced_at)
  earlier = copy (@gauges.get(id)?.correction_days else [])
  refused: Str? = if earlier.any(corrected => day < corrected) {
    "409 before_correction"
  } else {
    none
  }

  if not @ended("meter", reply, refused) { return }
  @gauges[id] = Gauge {
    notes: [Note { hours, day }],
    serviced_at,
    correction_days: earlier + [day],
  }
}

fn Season.change_status(edit self) {
  id = @some_fire()
  if @winding_down.has(id) { _ = @winding_down.swap_remove(id) } else { @winding_down.add(id) }
  expect set_status(id, if @winding_down.has(id) { "winding_down" } else { "active" }).status()
    == 200
}

fn Season.change_need(edit self) {
  (fire_id, item_id) = (@some_fire(), 1 + @rng.below(4))
  need = if hose_items.has(item_id) {
    Need { quantity: 1 + @rng.below(150), pump_hours: none }
  } else {
    Need { quantity: 1 + @rng.below(3), pump_hours: 1 + @rng.below(200) }
  }

  expect ask_for(fire_id, item_id, json.encode(need)).status() == 200
  @needs[(fire_id, item_id)] = need
}

// ## What's compared

fn Season.check_hose(edit self, proposals: [HoseProposal]) {
  for item_id in hose_items {
    alike = proposals.filter(each => each.item_id == item_id)
    var left = fire_ids.sum(fire_id => @spare(fire_id, item_id))
    for fire_id in fire_ids {
      sent = alike.filter(each => each.from_fire_id == fire_id).sum(each => each.quantity)
      offered = alike.filter(each => each.to_fire_id == fire_id).sum(each => each.quantity)
      expect sent <= @spare(fire_id, item_id) and offered == min(@lacking(fire_id, item_id), left)
      if 0 < offered < @lacking(fire_id, item_id) { @seen.add("scarce hose") }
      left -= offered
    }
  }

  expect proposals.all(each => hose_items.has(each.item_id))
}

// A spare pump has one job that it's sure to finish, unless there's no such job left.
fn Season.check_pumps(edit self, proposals: [PumpProposal]) {
  for id in pump_ids {
    (model, gauge) = (model_of(id), @gauges[id])
    own = proposals.filter(each => each.pump_id == id)
    suited = fire_ids.filter(fire_id => {
      @needs.get((fire_id, model))?.pump_hours is some(hours) and hours <= gauge.sure_hours_left()
    })

    unmet = fire_ids.map(
      fire_id => @lacking(fire_id, model) - proposals.count(each => {
        each.to_fire_id == fire_id and model_of(each.pump_id) == model
      })
    )
    expect unmet.all(count => count >= 0)

    if not (@last_place(id)?.place is some(:fire(from)) and @winding_down.has(from)) {
      expect own.is_empty()
    } else if own is [only] {
      expect @last_place(id)?.place == some(Place.fire(only.from_fire_id))
        and suited.has(only.to_fire_id)
      expect only.sure_hours_left == gauge.sure_hours_left()
      @seen.add("pump proposed")
    } else {
      expect own.is_empty() and suited.all(fire_id => unmet[fire_id - 1] == 0)
      if gauge.hours_left() <= 0 { @seen.add("due pump left out") }
    }
  }
}

fn Season.check_proposals(edit self) {
  reply = admin().get("/proposals")
  @check_hose(json.decode<List<HoseProposal>>(reply.json_at("hose")))
  @check_pumps(json.decode<List<PumpProposal>>(reply.json_at("pumps")))
}

data Holding is Json { item_id: Int, pump_id: Int?, quantity: Int }

fn Season.check_fire(self, fire_id: Int) {
  var held = Map<(Int, Int?), Int>()
  for piece in @pieces_at(:fire(fire_id)) { held.increment((piece.item_id, piece.pump_id)) }
  listed = json.decode<List<Holding>>(gear_at(fire_id))
  expect Map.of(listed, each => ((each.item_id, each.pump_id), each.quantity)) == held

  owed = @grades.values().sum(grade => grade.costs.sum(cost => cost.owed_by(fire_id)))
  expect admin().get("/fires/{fire_id}/statement").json_at("total") == "{owed}"
}

fn Season.check_whereabouts(self, pump_id: Int) {
  found = admin().get("/pumps/{pump_id}/whereabouts")
  stop = @last_place(pump_id) else return
  expect found.text_at("since") == date_of(stop.day)
  match stop.place {
    :fire(id) => expect found.int_at("fire_id") == id
    :pile(id) => expect found.int_at("pile_id") == id
  }
}

data Listing is Json { id: Int, meter_hours: Int, read_on: Text, hours_left: Int }

fn Season.check_meters(self) {
  expect json.decode<List<Listing>>(admin().get("/pumps").json_at("items")) == pump_ids.map(id => {
    gauge = @gauges[id]
    Listing {
      id,
      meter_hours: gauge.hours(),
      read_on: date_of(gauge.day()),
      hours_left: gauge.hours_left(),
    }
  })
}

data AdjustmentPage is Json { items: List<Adjustment>, next: Text? }

fn Season.check_adjustments(self, fire_id: Int) {
  var listed = List<Adjustment>(), after: Text = ""
  loop {
    page =
      json.decode<AdjustmentPage>(admin().get("/fires/{fire_id}/adjustments?after={after}").body)
    listed.extend(page.items)
    after = page.next else break
  }

  expect listed == (@adjustments.get(fire_id) else [])
}

fn Season.play(edit self, turns: Int) {
  for id in fire_ids { _ = add_fire("F-{id}") }
  for id in 1..=4 {
    _ = add_item("Item {id}", if hose_items.has(id) { "hose" } else { "pump" })
  }

  for id in pump_ids { @correct(add_pump(model_of(id), "P-{id}"), 10) }

  for turn in 0..turns {
    // One entry in three is up to 9 days late.
    day = 10 + 20 * turn / turns - if @rng.below(3) == 0 { @rng.below(10) } else { 0 }
    match @rng.below(28) {
      0..=2 => @record(@some_issue(day))
      3..=7 => @record(@some_handover(day))
      8..=10 => @record(@some_return(day))
      11..=13 => @grade_some_pile()
      14 => @withdraw_some_grade()
      15..=17 => if @rng.choice(@papers.last_items(12).map(paper => paper.id)) is some(id) {
        @withdraw_movement(id)
      }
      18..=19 => @read_or_service(day)
      20 => @correct(@some_pump(), day)
      21 => @change_status()
      22..=23 => @change_need()
      else => @amend(day)
    }

    @check_fire(fire_ids[turn % fire_ids.size])
    @check_whereabouts(pump_ids[turn % pump_ids.size])
    @check_meters()
    @check_proposals()
  }

  for id in fire_ids {
    @check_fire(id)
    @check_adjustments(id)
  }
}

test "a long season reaches every outcome, and the server agrees with the model throughout" {
  set_time_limit(120s)
  var season = Season { rng: random.new(each(1, 2, 3)) }
  with_server(() => season.play(820))
  expect season.seen.keys().sorted() == [
    "a saved movement would lack its gear",
    "amend: 409 already_graded",
    "amend: 409 meter_backward",
    "amend: 409 not_held",
    "amend: 409 not_in_warehouse",
    "amend: done",
    "cost divided again",
    "due pump left out",
    "grade of a pump that's out again",
    "grade: 409 moved_again",
    "grade: 409 not_at_fire",
    "grade: done",
    "graded return replaced",
    "handover: 409 not_held",
    "handover: done",
    "issue: 409 not_in_warehouse",
    "issue: done",
    "loss at a limit",
    "lost pump",
    "meter wound back",
    "meter: 409 before_correction",
    "meter: 409 meter_backward",
    "meter: done",
    "movement: 409 not_at_fire",
    "name kept in a rearranged pile",
    "pump proposed",
    "return of a pump that's out again",
    "return: 409 not_held",
    "return: done",
    "scarce hose",
    "withdraw a grade: done",
    "withdraw a movement: 409 already_graded",
    "withdraw a movement: 409 moved_again",
    "withdraw a movement: done",
    "withdrawn though its gear had moved on",
  ]
}

test "the server agrees with the model over any short season" (seed: u32) {
  set_time_limit(120s)
  var season = Season { rng: random.new(seed) }
  with_server(() => season.play(70))
}
