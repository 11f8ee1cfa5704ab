// Plays random seasons on the server and on a plain model, and expects them to agree. In season/,
// model.tests has the rules, drawing.tests chooses each step, requests.tests sends it, and
// comparing.tests reads the server's books back.
import keys
import server/scenarios { Reply }
import ./scene { admin, refusal, test_keys, with_server }
import ./season/comparing
import ./season/drawing { Draw, Step }
import ./season/model {
  Books, Change, Cost, Gauge, MeterEntry, Note, Paper, Piece, date_of, fire_ids, pump_ids, today,
  unsaved,
}
import ./season/requests

with scenarios
with Keys, keys.KeyChecks = test_keys()

type Season {
  draw: Draw,
  books: Books = Books {},
  seen: Set<Text> = Set(),  // each kind of step and how it ended
}

// The steps run from day 10 to today.
fn Season.play(edit self, steps: Int) {
  requests.set_up()
  for id in pump_ids {
    @books.gauges[id] = Gauge { notes: [Note { hours: 0, day: today }] }
    @enter_meter(id, @draw.correction(10))
  }

  for at in 0..steps {
    day = 10 + 20 * at / steps - @draw.days_late()
    @take_step(@draw.step(), day)
    comparing.check_fire(@books, fire_ids[at % fire_ids.size])
    comparing.check_whereabouts(@books, pump_ids[at % pump_ids.size])
    comparing.check_meters(@books)
    comparing.check_proposals(@books, edit @seen)
  }

  for id in fire_ids {
    comparing.check_fire(@books, id)
    comparing.check_adjustments(@books, id)
  }
}

fn Season.take_step(edit self, step: Step, day: Int) {
  match step {
    :issue => @record(@draw.issue(@books, day))
    :handover => @record(@draw.handover(@books, day))
    :gear_return => @record(@draw.gear_return(@books, day))
    :amendment => @amend(@draw.amendment(@books, day))
    :withdrawal => if @draw.recent_movement(@books) is some(id) { @withdraw_movement(id) }
    :grade => if @draw.ungraded_pile(@books) is some(id) {
      @grade(id, @draw.has_loss(@books.pieces_at(:pile(id))))
    }
    :grade_withdrawal => if @draw.graded_pile(@books) is some(id) {
      @withdraw_grade(id)
      if @books.is_out_again(id) { @try_under_later_issue(id) }
    }
    :reading_or_service => {
      id = @draw.pump()
      @enter_meter(id, @draw.reading_or_service(@books.gauges[id], day))
    }
    :correction => @enter_meter(@draw.pump(), @draw.correction(day))
    :status => @switch_status(@draw.fire())
    :need => @set_need(@draw.fire(), @draw.item())
  }
}

// Expects a refusal if the model has one, and returns whether the step went through.
fn Season.ended(edit self, step: Str, reply: Reply, refused: Str?) -> Bool {
  // Few changes of movements upset a name, so those count as one kind of step.
  kind = if step != "grade" and refused is some("409 not_at_fire") { "movement" } else { step }
  @seen.add("{kind}: {refused else "done"}")
  if refused is some(why) { expect refusal(reply) == why } else { expect reply.status() < 300 }
  refused is none
}

// ## Movements

fn Season.record(edit self, paper: Paper) {
  (change, reply) = (Change { recorded: [paper] }, requests.record(paper))
  @check_lack(change, reply)
  if not @ended(paper.kind(), reply, @books.refusal_of_change(change)) { return }
  @make_change(Change { recorded: [requests.saved_as(paper, reply.body)] })
}

fn Season.amend(edit self, change: Change) {
  reply = requests.amend(change)
  @check_lack(change, reply)
  if not @ended("amend", reply, @books.refusal_of_change(change)) { return }
  expect reply.int_at("movements.size") == change.recorded.size
  var recorded = List<Paper>()
  for at, sent in change.recorded {
    saved = requests.saved_as(sent, reply.json_at("movements.{at}"))
    expect sent.id >= unsaved or sent.id == saved.id
    for (_, line) in sent.loads {
      kept_pile = sent.pile_ids.get((line.item_id, line.pump_id)) else continue
      expect saved.pile_ids[(line.item_id, line.pump_id)] == kept_pile
      if @books.grades.has(kept_pile) { @seen.add("graded return replaced") }
    }

    recorded.push(saved)
  }

  @make_change(Change { ..change, recorded })
}

fn Season.withdraw_movement(edit self, id: Int) {
  paper = @books.papers.first_where(each => each.id == id) else panic("that movement was saved")
  change = Change { withdrawn: [id] }
  has_moved_on = @books.pieces.any(piece => {
    piece.stops.any(stop => stop.movement_id == id) and piece.last_stop().movement_id != id
  })

  reply = requests.withdraw_movement(id)
  refused = @books.refusal_of_withdrawal(id)
  @check_lack(change, reply)
  if refused == "409 moved_again"
      and paper.pile_ids.any((_, pile_id) => @books.is_out_again(pile_id)) {
    @seen.add("return of a pump that's out again")
  }

  if not @ended("withdraw a movement", reply, refused) { return }
  if has_moved_on { @seen.add("withdrawn though its gear had moved on") }
  @make_change(change)
}

// A refusal for lack of gear has to name the movement at fault.
fn Season.check_lack(edit self, change: Change, reply: Reply) {
  if reply.status() < 300 or refusal(reply) == "409 already_graded" { return }
  paper = @books.first_lacking(change) else return
  expect reply.contains("the {paper.kind()} of {date_of(paper.day)}")
  if paper.id < unsaved { @seen.add("a saved movement would lack its gear") }
}

fn Season.make_change(edit self, change: Change) {
  (before, gauges) = (model.by_place(@books.pieces), @books.gauges)
  @books.make_change(change)
  if gauges.any((id, was) => @books.gauges[id].hours() < was.hours()) {
    @seen.add("meter wound back")
  }

  var rearranged = Map<Int, List<Piece>>()
  for place, pile in model.by_place(@books.pieces) {
    if place is :pile(id) and (before.get(place) else []) != pile {
      comparing.check_chains(id, pile)
      rearranged[id] = pile
    }
  }

  @divide_again(rearranged)
}

// Any grade whose pieces now came another way keeps its findings, and has new charges.
fn Season.divide_again(edit self, rearranged: Map<Int, List<Piece>>) {
  var divisions = List<(Int, Cost, Cost)>()
  for id, edit saved in @books.grades {
    pile = rearranged.get(id) else continue
    costs = comparing.checked_costs(admin().get("/piles/{id}/grade"), pile)
    expect costs.map(cost => (cost.id, cost.finding()))
      == saved.map(cost => (cost.id, cost.finding()))
    for at, cost in costs { divisions.push((id, saved[at], cost)) }
    saved = costs
  }

  for (pile_id, was, now) in divisions.sorted_by(each => each.1.id) {
    if was != now { @seen.add("cost divided again") }
    if now.at_fire_id is not none { @seen.add("name kept in a rearranged pile") }
    @books.adjust(pile_id, was, now)
  }
}

// ## Grades

fn Season.grade(edit self, id: Int, has_loss: Bool) {
  pile = @books.pieces_at(:pile(id))
  findings = @draw.findings(pile, has_loss)
  reply = requests.grade(id, findings)
  if not @ended("grade", reply, @books.refusal_of_grade(id, findings)) { return }
  costs = comparing.checked_costs(reply, pile)
  expect costs.map(cost => cost.finding()) == findings
  @books.grades[id] = costs

  if @books.is_out_again(id) { @seen.add("grade of a pump that's out again") }
  if has_loss and pile[0].pump_id is not none { @seen.add("lost pump") }
  if findings.first_where(found => found.kind == "loss" and found.at_fire_id is none) is some(loss)
      and loss.quantity < pile.size
      and model.chances_of_loss(pile, loss.quantity).has(1.0) {
    @seen.add("loss at a limit")
  }

  is_named = findings.any(found => found.at_fire_id is not none)
  if is_named and @draw.displacing_issue(pile) is some(paper) { @record(paper) }
}

fn Season.withdraw_grade(edit self, id: Int) {
  _ = @ended("withdraw a grade", requests.withdraw_grade(id), none)
  @books.withdraw_grade(id)
}

// The pile's pump has gone out again. Once its return has no grade left, this tries what that later
// issue alone rules out.
fn Season.try_under_later_issue(edit self, pile_id: Int) {
  movement_id = @books.return_of(pile_id)
  for other in @books.grades.keys().filter(each => @books.return_of(each) == movement_id) {
    @withdraw_grade(other)
  }

  @withdraw_movement(movement_id)
  @grade(pile_id, has_loss: true)
}

// ## Meters and needs

fn Season.enter_meter(edit self, pump_id: Int, entry: MeterEntry) {
  reply = requests.enter_meter(pump_id, entry)
  if not @ended("meter", reply, @books.gauges[pump_id].refusal_of(entry)) { return }
  @books.gauges[pump_id].take_in(entry)
}

fn Season.switch_status(edit self, fire_id: Int) {
  edit winding_down = @books.winding_down
  if winding_down.has(fire_id) {
    _ = winding_down.swap_remove(fire_id)
  } else {
    winding_down.add(fire_id)
  }

  expect requests.set_status(fire_id, winding_down.has(fire_id)).status() == 200
}

fn Season.set_need(edit self, fire_id: Int, item_id: Int) {
  need = @draw.need(item_id)
  expect requests.ask_for(fire_id, item_id, need).status() == 200
  @books.needs[(fire_id, item_id)] = need
}

// ## The tests

test "a long season reaches every outcome, and the server agrees with the model throughout" {
  set_time_limit(120s)
  var season = Season { draw: Draw(each(1, 2, 3)) }
  with_server(() => season.play(820))
  expect season.seen.keys().sorted() == [
    "a saved movement would lack its gear",
    "amend: 409 already_graded",
    "amend: 409 meter_backward",
    "amend: 409 not_held",
    "amend: 409 not_in_warehouse",
    "amend: done",
    "cost divided again",
    "due pump left out",
    "grade of a pump that's out again",
    "grade: 409 moved_again",
    "grade: 409 not_at_fire",
    "grade: done",
    "graded return replaced",
    "handover: 409 not_held",
    "handover: done",
    "issue: 409 not_in_warehouse",
    "issue: done",
    "loss at a limit",
    "lost pump",
    "meter wound back",
    "meter: 409 before_correction",
    "meter: 409 meter_backward",
    "meter: done",
    "movement: 409 not_at_fire",
    "name kept in a rearranged pile",
    "pump proposed",
    "return of a pump that's out again",
    "return: 409 not_held",
    "return: done",
    "scarce hose",
    "withdraw a grade: done",
    "withdraw a movement: 409 already_graded",
    "withdraw a movement: 409 moved_again",
    "withdraw a movement: done",
    "withdrawn though its gear had moved on",
  ]
}

test "the server agrees with the model over any short season" (seed: u32) {
  set_time_limit(120s)
  var season = Season { draw: Draw(seed) }
  with_server(() => season.play(70))
}
