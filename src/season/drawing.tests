// Draws a season's steps at random. It looks at the model's books, so that many steps can be taken
// and rare outcomes still come up, but it doesn't say how any step should end.
import random
import ./model {
  Books, Change, Finding, Gauge, Line, MeterEntry, Need, Note, Paper, Piece, Usd, age_of, fire_ids,
  hose_items, item_of, pump_ids, today, unsaved,
}

pub type Draw { rng: random.Rng }

pub fn Draw.new(seed: Int) -> Draw { Draw { rng: random.new(seed) } }

pub type Step =
  | issue
  | handover
  | gear_return
  | amendment
  | withdrawal
  | grade
  | grade_withdrawal
  | reading_or_service
  | correction
  | status
  | need

pub fn Draw.step(edit self) -> Step {
  match @rng.below(28) {
    0..=2 => :issue
    3..=7 => :handover
    8..=10 => :gear_return
    11..=13 => :grade
    14 => :grade_withdrawal
    15..=17 => :withdrawal
    18..=19 => :reading_or_service
    20 => :correction
    21 => :status
    22..=23 => :need
    else => :amendment
  }
}

// One entry in three is up to 9 days late.
pub fn Draw.days_late(edit self) -> Int {
  if @rng.below(3) == 0 { @rng.below(10) } else { 0 }
}

// ## Fires and gear

pub fn Draw.fire(edit self) -> Int { 1 + @rng.below(fire_ids.size) }

fn Draw.other_fire(edit self, not_this: Int) -> Int {
  1 + (not_this + @rng.below(fire_ids.size - 1)) % fire_ids.size
}

pub fn Draw.item(edit self) -> Int { 1 + @rng.below(4) }
pub fn Draw.pump(edit self) -> Int { 1 + @rng.below(pump_ids.size) }

fn Draw.hose_line(edit self, most: Int) -> Line {
  Line { item_id: 1 + @rng.below(hose_items.size), pump_id: none, quantity: 1 + @rng.below(most) }
}

// Its meter has run on, unless there's already a later reading.
fn Draw.pump_line(edit self, books: Books, id: Int, day: Int) -> Line {
  gauge = books.gauges[id]
  run = if day < gauge.day() { 0 } else { @rng.below(60) }
  Line { item_id: item_of(id), pump_id: id, quantity: 1, meter_hours: gauge.hours() + run }
}

// Half of the time it's a pump that's at that fire, if there is one.
fn Draw.line_from(edit self, books: Books, fire_id: Int, day: Int) -> Line {
  here = books.pieces_at(:fire(fire_id)).filter_map(piece => piece.pump_id)
  if @rng.below(2) == 0 and @rng.choice(here) is some(id) { return @pump_line(books, id, day) }
  @hose_line(6)
}

// ## Movements

pub fn Draw.issue(edit self, books: Books, day: Int) -> Paper {
  to = @fire()
  line = if @rng.below(2) == 0 { @pump_line(books, @pump(), day) } else { @hose_line(20) }
  Paper { day, to, loads: [(none, line)] }
}

pub fn Draw.handover(edit self, books: Books, day: Int) -> Paper {
  from = @fire()
  Paper { day, to: @other_fire(from), loads: [(some(from), @line_from(books, from, day))] }
}

pub fn Draw.gear_return(edit self, books: Books, day: Int) -> Paper {
  first = @fire()
  second = @other_fire(first)
  var loads = [first, second].map(from => (some(from), @line_from(books, from, day)))
  if @rng.below(2) == 0 and loads[0].1.pump_id is none { loads[1].1 = loads[0].1 }  // a mixed pile
  Paper { day, to: none, loads }
}

fn Draw.paper(edit self, books: Books, day: Int) -> Paper {
  match @rng.below(3) {
    0 => @issue(books, day)
    1 => @handover(books, day)
    else => @gear_return(books, day)
  }
}

// It has another day, another fire or other gear.
fn Draw.altered(edit self, books: Books, take paper: Paper) -> Paper {
  var new = paper
  match @rng.below(4) {
    0 => if new.to is some(to) {
      new.to = @other_fire(new.loads[0].0 else to)
    } else {
      new.loads[0].0 = @fire()
    }
    1 => new.loads[0].1 = if @rng.below(3) == 0 {
      @pump_line(books, @pump(), new.day)
    } else {
      @hose_line(6)
    }
    else => new.day = (new.day - 4 + @rng.below(7)).clamp(1, today)
  }

  new
}

pub fn Draw.amendment(edit self, books: Books, day: Int) -> Change {
  var withdrawn = List<Int>(), recorded = List<Paper>(), kept = copy books.papers
  for at in 0..1 + @rng.below(3) {
    choice = @rng.below(5)
    if choice < 2 or kept.is_empty() {
      recorded.push(Paper { ..@paper(books, day), id: unsaved + at })
      continue
    }

    // Few papers are graded returns, so those get an extra chance.
    graded = kept.find_last_where(each => each.pile_ids.any((_, id) => books.grades.has(id)))
    paper = kept.swap_remove(
      if choice == 4 and graded is some(found) { found } else { @rng.below(kept.size) }
    )
    if choice == 2 { withdrawn.push(paper.id) } else { recorded.push(@altered(books, paper)) }
  }

  // Each meter shows about what it last did, which some days can't fit.
  for edit paper in recorded {
    for edit load in paper.loads {
      id = load.1.pump_id else continue
      load.1.meter_hours = max(books.gauges[id].hours() + 10 * (@rng.below(3) - 1), 0)
    }
  }

  Change { withdrawn, recorded }
}

pub fn Draw.recent_movement(edit self, books: Books) -> Int? {
  @rng.choice(books.papers.last_items(12).map(paper => paper.id))
}

// Few late papers change where a pile's hose has been, but an early issue to its last fire does.
// Half of the time, this returns one.
pub fn Draw.displacing_issue(edit self, pile: [Piece]) -> Paper? {
  Piece { item_id, pump_id, .. } = pile[0]
  if @rng.below(2) > 0 or pump_id is not none { return none }
  (to, _) = pile[0].route().last() else panic("a piece goes to a fire before it's returned")
  Paper { day: 1, to, loads: [(none, Line { item_id, pump_id, quantity: pile.size })] }
}

// ## Grades

pub fn Draw.ungraded_pile(edit self, books: Books) -> Int? {
  @rng.choice(books.pile_ids().filter(id => not books.grades.has(id)))
}

// Few piles are of a pump that's out again, so those get an extra chance.
pub fn Draw.graded_pile(edit self, books: Books) -> Int? {
  wants_pump = @rng.below(2) == 0
  @rng.choice(books.grades.keys().filter(id => not wants_pump or books.is_out_again(id)))
}

// Only a large loss, among pieces that were out for different times, can reach a limit.
pub fn Draw.has_loss(edit self, pile: [Piece]) -> Bool {
  is_uneven = pile.any(piece => piece.days_out() != pile[0].days_out())
  is_uneven or @rng.below(if pile[0].pump_id is none { 2 } else { 3 }) == 0
}

pub fn Draw.findings(edit self, pile: [Piece], has_loss: Bool) -> List<Finding> {
  kinds: List<Str> = if has_loss { ["cleaning", "repair", "loss"] } else { ["cleaning", "repair"] }
  quantity = if @rng.below(2) == 0 { max(pile.size - 1, 1) } else { 1 + @rng.below(pile.size) }
  amount = Usd.units(100 * (1000 + @rng.below(9000)))
  kinds.map(kind => Finding { kind, quantity, amount, at_fire_id: @named_fire(pile) })
}

// One finding in three names a fire, which is usually one that some of the pile was at.
fn Draw.named_fire(edit self, pile: [Piece]) -> Int? {
  if @rng.below(3) > 0 { return none }
  if @rng.below(5) == 0 { return @fire() }
  pile[@rng.below(pile.size)].route()[0].0
}

// ## Meters and needs

pub fn Draw.reading_or_service(edit self, gauge: Gauge, day: Int) -> MeterEntry {
  is_service = @rng.below(2) == 0
  note = Note { hours: max(gauge.hours() - 50 + @rng.below(300), 0), day }
  if is_service { return :service(note) }
  if @rng.below(3) == 0 { return :reading(note) }

  // A day lasts 50 hours, from the first zone to the last.
  :reading(Note { ..note, age: max(age_of(day) - @rng.below(50), 1) })
}

// One in four leaves the pump due.
pub fn Draw.correction(edit self, day: Int) -> MeterEntry {
  serviced_at = @rng.below(900)
  hours = serviced_at + if @rng.below(4) == 0 { 500 } else { @rng.below(100) }
  :correction(Note { hours, day }, serviced_at)
}

pub fn Draw.need(edit self, item_id: Int) -> Need {
  if hose_items.has(item_id) {
    Need { quantity: 1 + @rng.below(150), pump_hours: none }
  } else {
    Need { quantity: 1 + @rng.below(3), pump_hours: 1 + @rng.below(200) }
  }
}
