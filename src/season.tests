// Plays a random season on the server and on a plain model, which follows every piece by itself.
import keys
import random
import server/scenarios { Reply }
import ./scene { admin, refusal, test_keys, with_server }
import ./season/comparing
import ./season/model {
  Books, Change, Cost, Finding, Gauge, Line, MeterEntry, Need, Note, Paper, Piece, Usd, age_of,
  chances_of_loss, date_of, fire_ids, hose_items, item_of, pump_ids, today, unsaved,
}
import ./season/requests

with scenarios
with Keys, keys.KeyChecks = test_keys()

type Season {
  rng: random.Rng,
  books: Books = Books {},
  seen: Set<Text> = Set(),  // each kind of step and how it ended
}

// ## The steps

// Expects a refusal if the model has one, and returns whether the step went through.
fn Season.ended(edit self, step: Str, reply: Reply, refused: Str?) -> Bool {
  // Few changes of movements upset a name, so those count as one kind of step.
  kind = if step != "grade" and refused is some("409 not_at_fire") { "movement" } else { step }
  @seen.add("{kind}: {refused else "done"}")
  if refused is some(why) { expect refusal(reply) == why } else { expect reply.status() < 300 }
  refused is none
}

fn Season.some_fire(edit self) -> Int { 1 + @rng.below(fire_ids.size) }

fn Season.other_fire(edit self, not_this: Int) -> Int {
  1 + (not_this + @rng.below(fire_ids.size - 1)) % fire_ids.size
}

fn Season.some_hose(edit self, most: Int) -> Line {
  Line { item_id: 1 + @rng.below(hose_items.size), pump_id: none, quantity: 1 + @rng.below(most) }
}

fn Season.some_pump(edit self) -> Int { 1 + @rng.below(pump_ids.size) }

// Its meter has run on, unless there's already a later reading.
fn Season.pump_line(edit self, id: Int, day: Int) -> Line {
  run = if day < @books.gauges[id].day() { 0 } else { @rng.below(60) }
  Line {
    item_id: item_of(id),
    pump_id: id,
    quantity: 1,
    meter_hours: @books.gauges[id].hours() + run,
  }
}

// Half of the time it's a pump that's at that fire, if there is one.
fn Season.some_line(edit self, fire_id: Int, day: Int) -> Line {
  here = @books.pieces_at(:fire(fire_id)).filter_map(piece => piece.pump_id)
  if @rng.below(2) == 0 and @rng.choice(here) is some(id) { return @pump_line(id, day) }
  @some_hose(6)
}

fn Season.some_issue(edit self, day: Int) -> Paper {
  to = @some_fire()
  line = if @rng.below(2) == 0 { @pump_line(@some_pump(), day) } else { @some_hose(20) }
  Paper { day, to, loads: [(none, line)] }
}

fn Season.some_handover(edit self, day: Int) -> Paper {
  from = @some_fire()
  Paper { day, to: @other_fire(from), loads: [(some(from), @some_line(from, day))] }
}

fn Season.some_return(edit self, day: Int) -> Paper {
  first = @some_fire()
  second = @other_fire(first)
  var loads = [(some(first), @some_line(first, day)), (some(second), @some_line(second, day))]
  if @rng.below(2) == 0 and loads[0].1.pump_id is none { loads[1].1 = loads[0].1 }  // a mixed pile
  Paper { day, to: none, loads: copy loads[..] }
}

// A refusal for lack of gear has to name the movement at fault.
fn Season.check_lack(edit self, change: Change, reply: Reply) {
  if reply.status() < 300 or refusal(reply) == "409 already_graded" { return }
  paper = @books.first_lacking(change) else return
  expect reply.contains("the {paper.kind()} of {date_of(paper.day)}")
  if paper.id < unsaved { @seen.add("a saved movement would lack its gear") }
}

fn Season.record(edit self, paper: Paper) {
  (change, reply) = (Change { recorded: [paper] }, requests.record(paper))
  @check_lack(change, reply)
  if not @ended(paper.kind(), reply, @books.refusal_of_change(change)) { return }
  @make_change(Change { recorded: [requests.saved_as(paper, reply.body)] })
}

fn Season.some_paper(edit self, day: Int) -> Paper {
  match @rng.below(3) {
    0 => @some_issue(day)
    1 => @some_handover(day)
    else => @some_return(day)
  }
}

// It has another day, another fire or other gear.
fn Season.altered(edit self, take paper: Paper) -> Paper {
  var new = paper
  match @rng.below(4) {
    0 => if new.to is some(to) {
      new.to = @other_fire(new.loads[0].0 else to)
    } else {
      new.loads[0].0 = @some_fire()
    }
    1 => new.loads[0].1 = if @rng.below(3) == 0 {
      @pump_line(@some_pump(), new.day)
    } else {
      @some_hose(6)
    }
    else => new.day = (new.day - 4 + @rng.below(7)).clamp(1, 29)
  }

  new
}

fn Season.amend(edit self, day: Int) {
  var withdrawn = List<Int>(), listed = List<Paper>(), kept = copy @books.papers
  for at in 0..1 + @rng.below(3) {
    choice = @rng.below(5)
    if choice < 2 or kept.is_empty() {
      listed.push(Paper { ..@some_paper(day), id: unsaved + at })
      continue
    }

    // Few papers are graded returns, so those get an extra chance.
    graded = kept.find_last_where(each => each.pile_ids.any((_, id) => @books.grades.has(id)))
    paper = kept.swap_remove(
      if choice == 4 and graded is some(found) { found } else { @rng.below(kept.size) }
    )
    if choice == 2 { withdrawn.push(paper.id) } else { listed.push(@altered(paper)) }
  }

  // Each meter shows about what it last did, which some days can't fit.
  for edit paper in listed {
    for edit load in paper.loads {
      id = load.1.pump_id else continue
      load.1.meter_hours = max(@books.gauges[id].hours() + 10 * (@rng.below(3) - 1), 0)
    }
  }

  change = Change { withdrawn, recorded: listed }
  reply = requests.amend(change)
  @check_lack(change, reply)
  if not @ended("amend", reply, @books.refusal_of_change(change)) { return }
  expect reply.int_at("movements.size") == change.recorded.size
  var recorded = List<Paper>()
  for at, sent in change.recorded {
    saved = requests.saved_as(sent, reply.json_at("movements.{at}"))
    expect sent.id >= unsaved or sent.id == saved.id
    for (_, line) in sent.loads {
      kept_pile = sent.pile_ids.get((line.item_id, line.pump_id)) else continue
      expect saved.pile_ids[(line.item_id, line.pump_id)] == kept_pile
      if @books.grades.has(kept_pile) { @seen.add("graded return replaced") }
    }

    recorded.push(saved)
  }

  @make_change(Change { withdrawn, recorded })
}

// Any grade whose pieces then came another way has new charges.
fn Season.make_change(edit self, change: Change) {
  (before, hours) = (model.by_place(@books.pieces), pump_ids.map(id => @books.gauges[id].hours()))
  @books.make_change(change)
  if pump_ids.any(id => @books.gauges[id].hours() < hours[id - 1]) { @seen.add("meter wound back") }
  after = model.by_place(@books.pieces)
  for place, pile in after {
    if place is :pile(id) and (before.get(place) else []) != pile {
      comparing.check_chains(id, pile)
    }
  }

  var changes = List<(Int, Cost, Cost)>()
  for id, edit grade in @books.grades {
    if before[:pile(id)] == after[:pile(id)] { continue }
    costs = comparing.checked_costs(admin().get("/piles/{id}/grade"), after[:pile(id)])
    expect costs.map(cost => Cost { ..cost, charges: [] })
      == grade.map(cost => Cost { ..cost, charges: [] })
    for at, cost in costs { changes.push((id, grade[at], cost)) }
    grade = costs
  }

  for (pile_id, was, now) in changes.sorted_by(each => each.1.id) {
    if was != now { @seen.add("cost divided again") }
    if now.at_fire_id is not none { @seen.add("name kept in a rearranged pile") }
    @books.adjust(pile_id, was, now)
  }
}

fn Season.grade_some_pile(edit self) {
  id = @rng.choice(@books.pile_ids().filter(each => not @books.grades.has(each))) else return
  pile = @books.pieces_at(:pile(id))

  // Only a large loss, among pieces that were out for different times, can reach a limit.
  is_uneven = pile.any(piece => piece.days_out() != pile[0].days_out())
  is_lost = is_uneven or @rng.below(if pile[0].pump_id is none { 2 } else { 3 }) == 0
  @grade_pile(id, is_lost)
}

// One finding in three names a fire, which is usually one that some of the pile was at.
fn Season.some_name(edit self, pile: [Piece]) -> Int? {
  if @rng.below(3) > 0 { return none }
  if @rng.below(5) == 0 { return @some_fire() }
  pile[@rng.below(pile.size)].route()[0].0
}

fn Season.grade_pile(edit self, id: Int, is_lost: Bool) {
  pile = @books.pieces_at(:pile(id))
  kinds: List<Str> = if is_lost { ["cleaning", "repair", "loss"] } else { ["cleaning", "repair"] }
  quantity = if @rng.below(2) == 0 { max(pile.size - 1, 1) } else { 1 + @rng.below(pile.size) }
  amount = Usd.units(100 * (1000 + @rng.below(9000)))
  findings = kinds.map(kind => Finding { kind, quantity, amount, at_fire_id: @some_name(pile) })
  (reply, refused) = (requests.grade(id, findings), @books.refusal_of_grade(id, findings))
  if not @ended("grade", reply, refused) { return }
  if @books.is_out_again(id) { @seen.add("grade of a pump that's out again") }

  costs = comparing.checked_costs(reply, pile)
  expect costs.map(cost => cost.finding()) == findings
  if is_lost and pile[0].pump_id is not none { @seen.add("lost pump") }
  is_shared = costs.any(cost => cost.kind == "loss" and cost.at_fire_id is none)
  if is_shared and quantity < pile.size and chances_of_loss(pile, quantity).has(1.0) {
    @seen.add("loss at a limit")
  }

  @books.grades[id] = costs
  if costs.any(cost => cost.at_fire_id is not none) and @rng.below(2) == 0 { @displace(pile) }
}

// Few late papers change where a pile's hose has been, but an early issue to its last fire does.
fn Season.displace(edit self, pile: [Piece]) {
  Piece { item_id, pump_id, .. } = pile[0]
  if pump_id is not none { return }
  (to, _) = pile[0].route().last() else panic("a piece goes to a fire before it's returned")
  line = Line { item_id, pump_id, quantity: pile.size }
  @record(Paper { day: 1, to, loads: [(none, line)] })
}

fn Season.withdraw_grade(edit self, id: Int) {
  _ = @ended("withdraw a grade", requests.withdraw_grade(id), none)
  @books.withdraw_grade(id)
}

// Few piles are of a pump that's out again, so those get an extra chance.
fn Season.withdraw_some_grade(edit self) {
  wants_pump = @rng.below(2) == 0
  id = @rng.choice(@books.grades.keys().filter(each => not wants_pump or @books.is_out_again(each)))
    else return
  @withdraw_grade(id)
  if not @books.is_out_again(id) { return }

  // Once its return has no grade left, try what the later issue alone rules out.
  for other in @books.grades.keys().filter(each => @books.return_of(each) == @books.return_of(id)) {
    @withdraw_grade(other)
  }

  @withdraw_movement(@books.return_of(id))
  @grade_pile(id, is_lost: true)
}

fn Season.withdraw_movement(edit self, id: Int) {
  paper = @books.papers.first_where(each => each.id == id) else panic("that movement was saved")
  change = Change { withdrawn: [id] }
  has_moved_on = @books.pieces.any(piece => {
    piece.stops.any(stop => stop.movement_id == id) and piece.last_stop().movement_id != id
  })

  reply = requests.withdraw_movement(id)
  refused = @books.refusal_of_withdrawal(id)
  @check_lack(change, reply)
  if refused == "409 moved_again"
      and paper.pile_ids.any((_, pile_id) => @books.is_out_again(pile_id)) {
    @seen.add("return of a pump that's out again")
  }

  if not @ended("withdraw a movement", reply, refused) { return }
  if has_moved_on { @seen.add("withdrawn though its gear had moved on") }
  @make_change(change)
}

fn Season.read_or_service(edit self, day: Int) {
  (id, is_service) = (@some_pump(), @rng.below(2) == 0)
  last = @books.gauges[id]
  hours = max(last.hours() - 50 + @rng.below(300), 0)

  // A day lasts 50 hours, from the first zone to the last.
  age = if not is_service and @rng.below(3) > 0 {
    some(max(age_of(day) - @rng.below(50), 1))
  } else {
    none
  }

  note = Note { hours, day, age }
  @take_in(id, if is_service { :service(note) } else { :reading(note) })
}

fn Season.take_in(edit self, id: Int, entry: MeterEntry) {
  reply = requests.enter_meter(id, entry)
  if @ended("meter", reply, @books.gauges[id].refusal_of(entry)) {
    @books.gauges[id].take_in(entry)
  }
}

fn Season.correct(edit self, id: Int, day: Int) {
  serviced_at = @rng.below(900)
  hours = serviced_at + if @rng.below(4) == 0 { 500 } else { @rng.below(100) }
  @take_in(id, :correction(Note { hours, day }, serviced_at))
}

fn Season.change_status(edit self) {
  id = @some_fire()
  if @books.winding_down.has(id) {
    _ = @books.winding_down.swap_remove(id)
  } else {
    @books.winding_down.add(id)
  }

  expect requests.set_status(id, @books.winding_down.has(id)).status() == 200
}

fn Season.change_need(edit self) {
  (fire_id, item_id) = (@some_fire(), 1 + @rng.below(4))
  need = if hose_items.has(item_id) {
    Need { quantity: 1 + @rng.below(150), pump_hours: none }
  } else {
    Need { quantity: 1 + @rng.below(3), pump_hours: 1 + @rng.below(200) }
  }

  expect requests.ask_for(fire_id, item_id, need).status() == 200
  @books.needs[(fire_id, item_id)] = need
}

fn Season.play(edit self, turns: Int) {
  requests.set_up()
  for id in pump_ids {
    @books.gauges[id] = Gauge { notes: [Note { hours: 0, day: today }] }
    @correct(id, 10)
  }

  for turn in 0..turns {
    // One entry in three is up to 9 days late.
    day = 10 + 20 * turn / turns - if @rng.below(3) == 0 { @rng.below(10) } else { 0 }
    match @rng.below(28) {
      0..=2 => @record(@some_issue(day))
      3..=7 => @record(@some_handover(day))
      8..=10 => @record(@some_return(day))
      11..=13 => @grade_some_pile()
      14 => @withdraw_some_grade()
      15..=17 => if @rng.choice(@books.papers.last_items(12).map(paper => paper.id)) is some(id) {
        @withdraw_movement(id)
      }
      18..=19 => @read_or_service(day)
      20 => @correct(@some_pump(), day)
      21 => @change_status()
      22..=23 => @change_need()
      else => @amend(day)
    }

    comparing.check_fire(@books, fire_ids[turn % fire_ids.size])
    comparing.check_whereabouts(@books, pump_ids[turn % pump_ids.size])
    comparing.check_meters(@books)
    comparing.check_proposals(@books, edit @seen)
  }

  for id in fire_ids {
    comparing.check_fire(@books, id)
    comparing.check_adjustments(@books, id)
  }
}

test "a long season reaches every outcome, and the server agrees with the model throughout" {
  set_time_limit(120s)
  var season = Season { rng: random.new(each(1, 2, 3)) }
  with_server(() => season.play(820))
  expect season.seen.keys().sorted() == [
    "a saved movement would lack its gear",
    "amend: 409 already_graded",
    "amend: 409 meter_backward",
    "amend: 409 not_held",
    "amend: 409 not_in_warehouse",
    "amend: done",
    "cost divided again",
    "due pump left out",
    "grade of a pump that's out again",
    "grade: 409 moved_again",
    "grade: 409 not_at_fire",
    "grade: done",
    "graded return replaced",
    "handover: 409 not_held",
    "handover: done",
    "issue: 409 not_in_warehouse",
    "issue: done",
    "loss at a limit",
    "lost pump",
    "meter wound back",
    "meter: 409 before_correction",
    "meter: 409 meter_backward",
    "meter: done",
    "movement: 409 not_at_fire",
    "name kept in a rearranged pile",
    "pump proposed",
    "return of a pump that's out again",
    "return: 409 not_held",
    "return: done",
    "scarce hose",
    "withdraw a grade: done",
    "withdraw a movement: 409 already_graded",
    "withdraw a movement: 409 moved_again",
    "withdraw a movement: done",
    "withdrawn though its gear had moved on",
  ]
}

test "the server agrees with the model over any short season" (seed: u32) {
  set_time_limit(120s)
  var season = Season { rng: random.new(seed) }
  with_server(() => season.play(70))
}
