// The service's rules, put plainly. The model follows every piece of gear by itself, from the
// season's first day. It never calls the server, and shares no code with it.
import json { Json }

// ## The season

pub const fire_ids: List<Int> = [1, 2, 3, 4]
pub const hose_items: List<Int> = [1, 2]
pub const pump_ids: List<Int> = [1, 2, 3, 4, 5, 6, 7, 8]

// The odd pumps are of item 3, and the even ones of item 4.
pub fn item_of(pump_id: Int) -> Int { 4 - pump_id % 2 }

// Days count from February 1, so this is March 1. It's in its 24th hour at the date line.
pub const today = 29

pub fn date_of(day: Int) -> Text {
  if day == today { "2027-03-01" } else { "2027-02-{day.zero_pad(2)}" }
}

// How many hours ago a day began at the date line, rounded up.
pub fn age_of(day: Int) -> Int { 24 * (today + 1 - day) }

pub data Books {
  papers: List<Paper> = [],  // in the order that they were sent
  pieces: List<Piece> = [],
  grades: Map<Int, List<Cost>> = Map(),             // by pile
  adjustments: Map<Int, List<Adjustment>> = Map(),  // by fire
  gauges: Map<Int, Gauge> = Map(),                  // by pump
  needs: Map<(Int, Int), Need> = Map(),             // by fire and item
  winding_down: Set<Int> = Set(),
}

// ## Papers and pieces

// What a movement asks for from one place.
pub data Line { item_id: Int, pump_id: Int?, quantity: Int, meter_hours: Int = 0 }

// A new paper's id is at least this, which is higher than any that the server has given.
pub const unsaved = 1_000_000

// A movement as it was sent. Each load has the fire that it came from, and the warehouse is none.
// A return's piles are known by their item and pump, once the server has named them.
pub data Paper {
  id: Int = unsaved,
  day: Int,
  to: Int?,
  loads: List<(Int?, Line)>,
  pile_ids: Map<(Int, Int?), Int> = Map(),
}

pub fn Paper.kind(self) -> Str {
  if @to is none { "return" } else if @loads[0].0 is none { "issue" } else { "handover" }
}

fn Paper.count_of(self, item_id: Int, pump_id: Int?) -> Int {
  @loads
    .filter(((_, line)) => (line.item_id, line.pump_id) == (item_id, pump_id))
    .sum(((_, line)) => line.quantity)
}

pub type Place = fire(Int) | pile(Int)
pub data Stop { movement_id: Int, place: Place, day: Int }

// A length of hose or a pump, on one trip from the warehouse.
pub data Piece { item_id: Int, pump_id: Int?, stops: List<Stop> = [] }

pub fn Piece.last_stop(self) -> Stop { @stops[@stops.size - 1] }

// Each fire that it has left, with its days there.
pub fn Piece.route(self) -> List<(Int, Int)> {
  List.filled_by(@stops.size - 1, at => {
    :fire(fire_id) = @stops[at].place else panic("only the last stop is a pile")
    (fire_id, max(@stops[at + 1].day - @stops[at].day, 1))
  })
}

fn Piece.days_at(self, fire_id: Int) -> Int {
  var days = 0
  for at in 1..@stops.size {
    if @stops[at - 1].place == :fire(fire_id) {
      days += max(@stops[at].day - @stops[at - 1].day, 1)
    }
  }

  days
}

pub fn Piece.days_out(self) -> Int { fire_ids.sum(fire_id => @days_at(fire_id)) }

pub fn by_place(pieces: [Piece]) -> Map<Place, List<Piece>> {
  pieces.group_by(piece => piece.last_stop().place)
}

pub fn Books.pieces_at(self, place: Place) -> List<Piece> {
  @pieces.filter(piece => piece.last_stop().place == place)
}

pub fn Books.pile_ids(self) -> List<Int> {
  Set.of(@pieces.filter_map(piece => if piece.last_stop().place is :pile(id) {
    some(id)
  } else {
    none
  })).keys()
}

pub fn Books.return_of(self, pile_id: Int) -> Int {
  @pieces_at(:pile(pile_id))[0].last_stop().movement_id
}

pub fn Books.last_stop_of(self, pump_id: Int) -> Stop? {
  (try @pieces.last_where(piece => piece.pump_id == pump_id)).last_stop()
}

// Whether the pile is of a pump that has been issued since.
pub fn Books.is_out_again(self, pile_id: Int) -> Bool {
  pump_id = @pieces_at(:pile(pile_id))[0].pump_id else return false
  @last_stop_of(pump_id)?.place != some(Place.pile(pile_id))
}

// The first movement that lacks its gear.
data Lack { paper: Paper }

// Follows every piece from the season's first day. `new_issues` has a movement's id and a pump's.
fn Books.follow(self, papers: [Paper], new_issues: [(Int, Int?)]) -> List<Piece> {
  var pieces = List<Piece>(), waiting = Map<(Int, Int, Int?), Deque<Int>>()
  for paper in papers.sorted_by(each => (each.day, each.id)) {
    for (from, line) in paper.loads {
      Line { item_id, pump_id, quantity, .. } = line
      if from is none and pump_id is some(id) {
        last = pieces.last_where(piece => piece.pump_id == id)
        is_new = new_issues.has((paper.id, pump_id))
        if last is some(piece) and not @is_in_stock(piece, is_new) { fail Lack { paper } }
      }

      // A pile that the server hasn't named yet is 0.
      place: Place = if paper.to is some(to) {
        :fire(to)
      } else {
        :pile(paper.pile_ids.get((item_id, pump_id)) else 0)
      }

      for _ in 0..quantity {
        if from is none { pieces.push(Piece { item_id, pump_id }) }
        at = if from is some(fire_id) {
          waiting.get_or_insert((fire_id, item_id, pump_id), Deque()).pop_front()
            else fail Lack { paper }
        } else {
          pieces.size - 1
        }

        pieces[at].stops.push(Stop { movement_id: paper.id, place, day: paper.day })
        if paper.to is some(to) {
          waiting.get_or_insert((to, item_id, pump_id), Deque()).push_back(at)
        }
      }
    }
  }

  pieces
}

fn Books.is_in_stock(self, piece: Piece, is_new: Bool) -> Bool {
  :pile(id) = piece.last_stop().place else return false
  costs = @grades.get(id) else return not is_new
  costs.all(cost => cost.kind != "loss")
}

// ## Changes of movements

// A recorded paper replaces any saved one that has its id.
pub data Change { withdrawn: List<Int> = [], recorded: List<Paper> = [] }

fn Change.removes(self, movement_id: Int) -> Bool {
  @withdrawn.has(movement_id) or @recorded.any(paper => paper.id == movement_id)
}

fn Books.papers_after(self, change: Change) -> List<Paper> {
  @papers.filter(paper => not change.removes(paper.id)) + change.recorded
}

// A refusal is its status and code. Where several apply, it's the first of these.
pub fn Books.refusal_of_change(self, change: Change) -> Str? {
  from constants

  if @upsets_a_grade(change) { return "409 already_graded" }
  if @first_lacking(change) is some(paper) {
    return if paper.kind() == "issue" { "409 not_in_warehouse" } else { "409 not_held" }
  }

  if @upsets_a_name(change) { return "409 not_at_fire" }
  if @gauges_after(change) is none { return "409 meter_backward" }
  none
}

// A withdrawal by itself has one code for any gear that would be lacking.
pub fn Books.refusal_of_withdrawal(self, movement_id: Int) -> Str? {
  from constants

  why = try @refusal_of_change(Change { withdrawn: [movement_id] })
  if why is "409 not_in_warehouse" | "409 not_held" { "409 moved_again" } else { why }
}

// Whether it would remove a graded pile, or alter its quantity.
fn Books.upsets_a_grade(self, change: Change) -> Bool {
  papers = @papers_after(change)
  @papers.any(was => was.pile_ids.any(((item_id, pump_id), pile_id) => {
    @grades.has(pile_id) and not papers.any(now => {
      now.id == was.id and now.count_of(item_id, pump_id) == was.count_of(item_id, pump_id)
    })
  }))
}

// The first movement that would then lack its gear. An issue is new for each pump that it didn't
// list before.
pub fn Books.first_lacking(self, change: Change) -> Paper? {
  var new_issues = List<(Int, Int?)>()
  for paper in change.recorded {
    for (_, line) in paper.loads {
      if not @papers.any(
        was => was.id == paper.id and was.count_of(line.item_id, line.pump_id) > 0
      ) {
        new_issues.push((paper.id, line.pump_id))
      }
    }
  }

  _ = @follow(@papers_after(change), new_issues) catch e { return e.paper }
  none
}

// Whether a grade would then name a fire that held too little of its pile.
fn Books.upsets_a_name(self, change: Change) -> Bool {
  piles = by_place(@follow(@papers_after(change), []))
  @grades.any((id, costs) => costs.any(cost => not cost.finding().could_be_in(piles[:pile(id)])))
}

// The gauges as they'd be if the movements that it removes had never been sent, and its papers then
// were. Returns none if a meter would run backward.
fn Books.gauges_after(self, change: Change) -> Map<Int, Gauge>? {
  var gauges = @gauges
  for _, edit gauge in gauges {
    gauge.notes.retain(note => not (note.movement_id is some(id) and change.removes(id)))
  }

  for paper in change.recorded.sorted_by(each => (each.day, each.id)) {
    for (_, line) in paper.loads {
      id = line.pump_id else continue
      note = Note { hours: line.meter_hours, day: paper.day, movement_id: paper.id }
      if gauges[id].doubts(note.day) { continue }
      if gauges[id].would_run_backward(note) { return none }
      gauges[id].notes.push(note)
    }
  }

  gauges
}

// The change's papers have the ids and the piles that the server gave them.
pub fn Books.make_change(edit self, change: Change) {
  @gauges = @gauges_after(change) else panic("that change would have been refused")
  @papers = @papers_after(change)
  @pieces = @follow(@papers, [])
}

// ## Grades

pub type Usd = Decimal(2)
pub data Finding { kind: Text, quantity: Int, amount: Usd, at_fire_id: Int? }

// A finding as the server saved it. The model doesn't round, so it keeps the server's charges once
// they've been compared with `exact_shares`.
pub data Cost {
  id: Int,
  kind: Text,
  quantity: Int,
  amount: Usd,
  at_fire_id: Int?,
  charges: List<Charge>,
}

pub data Charge { fire_id: Int, amount: Usd }
pub Cost is Json

pub data Adjustment { cost_id: Int, pile_id: Int, kind: Text, before: Usd, after: Usd }
pub Adjustment is Json

pub fn Cost.finding(self) -> Finding {
  Finding { kind: @kind, quantity: @quantity, amount: @amount, at_fire_id: @at_fire_id }
}

fn Cost.owed_by(self, fire_id: Int) -> Usd {
  @charges.filter(charge => charge.fire_id == fire_id).sum(charge => charge.amount)
}

pub fn Books.owed_by(self, fire_id: Int) -> Usd {
  @grades.values().sum(costs => costs.sum(cost => cost.owed_by(fire_id)))
}

// Each lost piece has to have been at the named fire. For other damage, some piece has to.
fn Finding.could_be_in(self, pile: [Piece]) -> Bool {
  fire_id = @at_fire_id else return true
  there = pile.filter(piece => piece.days_at(fire_id) > 0)
  if @kind == "loss" { there.size >= @quantity } else { not there.is_empty() }
}

pub fn Books.refusal_of_grade(self, pile_id: Int, findings: [Finding]) -> Str? {
  from constants

  pile = @pieces_at(:pile(pile_id))
  if findings.any(found => found.kind == "loss") and @is_out_again(pile_id) {
    return "409 moved_again"
  }

  if findings.all(found => found.could_be_in(pile)) { none } else { "409 not_at_fire" }
}

// A piece's chance of being among the lost grows with its days out, up to certainty.
pub fn chances_of_loss(pile: [Piece], lost: Int) -> List<F64> {
  var low = 0.0, rate = 1.0
  for _ in 0..50 {
    middle = (low + rate) / 2.0
    expected = pile.sum(piece => min(middle * F64(piece.days_out()), 1.0))
    if expected < F64(lost) { low = middle } else { rate = middle }
  }

  pile.map(piece => min(rate * F64(piece.days_out()), 1.0))
}

// Each user's share in cents, of a cost that names no fire. Each piece bears the cost by its
// weight, and passes that on to its fires by their days.
pub fn Cost.exact_shares(self, pile: [Piece]) -> List<(Int, F64)> {
  weights = if @kind == "loss" {
    chances_of_loss(pile, @quantity)
  } else {
    pile.map(piece => F64(piece.days_out()))
  }

  users = fire_ids.filter(fire_id => pile.any(piece => piece.days_at(fire_id) > 0))
  users.map(fire_id => {
    var share = 0.0
    for at, piece in pile {
      share += weights[at] * F64(piece.days_at(fire_id)) / F64(piece.days_out())
    }

    (fire_id, F64(@amount.units) * share / weights.sum())
  })
}

// Each fire whose amount differs gets an adjustment.
pub fn Books.adjust(edit self, pile_id: Int, was: Cost, now: Cost) {
  for fire_id in fire_ids {
    (before, after) = (was.owed_by(fire_id), now.owed_by(fire_id))
    if before == after { continue }
    @adjustments.get_or_insert(fire_id, [])
      .push(Adjustment { cost_id: was.id, pile_id, kind: was.kind, before, after })
  }
}

pub fn Books.withdraw_grade(edit self, pile_id: Int) {
  costs = @grades.swap_remove(pile_id) else panic("that pile has a grade")
  for cost in costs { @adjust(pile_id, cost, Cost { ..cost, charges: [] }) }
}

// ## Meters

// A meter's reading. If it has a time, `age` is how many hours old that is, rounded up.
pub data Note { hours: Int, day: Int, age: Int? = none, movement_id: Int? = none }

// What's sent about a meter, other than by a movement.
pub type MeterEntry = reading(Note) | service(Note) | correction(Note, serviced_at: Int)

// `notes` has the latest correction, and then the readings that were taken since and still stand.
pub data Gauge { notes: List<Note>, serviced_at: Int = 0, correction_days: List<Int> = [] }

pub fn Gauge.hours(self) -> Int {
  @notes.map(note => note.hours).max() else panic("it has a note")
}

pub fn Gauge.day(self) -> Int {
  @notes.map(note => note.day).max() else panic("it has a note")
}

// Every pump's interval is 500 hours.
pub fn Gauge.hours_left(self) -> Int { 500 - (@hours() - @serviced_at) }

// A time doesn't count if a higher reading came before it.
pub fn Gauge.sure_hours_left(self) -> Int {
  var unread = age_of(@day())
  for at, note in @notes {
    if note.age is some(age) and @notes[..at].all(earlier => earlier.hours <= note.hours) {
      unread = min(unread, age)
    }
  }

  @hours_left() - unread
}

fn Gauge.would_run_backward(self, note: Note) -> Bool {
  (note.day > @day() and note.hours < @hours()) or (note.day < @day() and note.hours > @hours())
}

fn Gauge.doubts(self, day: Int) -> Bool { @correction_days.any(corrected => day <= corrected) }

pub fn Gauge.refusal_of(self, entry: MeterEntry) -> Str? {
  from constants

  match entry {
    :correction(note, _) if @correction_days.any(day => note.day < day) => "409 before_correction"
    :service(note) if @doubts(note.day) => "409 before_correction"
    :reading(note) | :service(note) if @would_run_backward(note) => "409 meter_backward"
    else => none
  }
}

pub fn Gauge.take_in(edit self, entry: MeterEntry) {
  match entry {
    :reading(note) => @notes.push(note)
    :service(note) => {
      @notes.push(note)
      @serviced_at = max(@serviced_at, note.hours)
    }
    :correction(note, serviced_at) => {
      @notes = [note]
      @serviced_at = serviced_at
      @correction_days.push(note.day)
    }
  }
}

// ## Needs

pub data Need { quantity: Int, pump_hours: Int? }

fn Books.held(self, fire_id: Int, item_id: Int) -> Int {
  @pieces_at(:fire(fire_id)).count(piece => piece.item_id == item_id)
}

pub fn Books.spare(self, fire_id: Int, item_id: Int) -> Int {
  if @winding_down.has(fire_id) { @held(fire_id, item_id) } else { 0 }
}

pub fn Books.lacking(self, fire_id: Int, item_id: Int) -> Int {
  need = @needs.get((fire_id, item_id)) else return 0
  if @winding_down.has(fire_id) { 0 } else { max(need.quantity - @held(fire_id, item_id), 0) }
}
