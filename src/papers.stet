// What a supply officer sends for a movement, and the checks that don't depend on where gear is.
import error
import json { Json }
import sql { Row }
import server/db { Tx }
import ./catalog
import ./fires
import ./pumps
import ./values { Day, Hours, Quantity }

pub type Kind = issue | handover | gear_return
pub Kind is Json { gear_return as "return" }
pub Kind is Row { gear_return as "return" }

// Gear that goes from one place to another. The warehouse is at the end that has no fire.
pub data Line {
  item_id: Int,
  pump_id: Int?,
  quantity: Int,
  from_fire_id: Int?,
  to_fire_id: Int?,
  pile_id: Int? = none,
}

pub Line is Json
pub Line is Row

pub data HoseLine { item_id: Int, quantity: Quantity }
pub HoseLine is Json

// A pump's meter is read each time that it moves.
pub data PumpLine { pump_id: Int, meter_hours: Hours }
pub PumpLine is Json

// A movement whose fires and gear all exist. A return's lines have no piles yet.
pub data Paper { kind: Kind, on: Day, lines: List<Line>, readings: List<PumpLine> }

fn lines_of(edit tx: Tx, from: Int?, to: Int?, hose: [HoseLine], listed: [PumpLine]) -> List<Line> {
  if hose.is_empty() and listed.is_empty() {
    fail error.bad_request("List some hose or a pump.", code: "no_gear")
  }

  if from is some(fire_id) { fires.check_exists(edit tx, fire_id) }
  for item_id in Set.of(hose.map(line => line.item_id)) {
    catalog.check_kind(edit tx, item_id, :hose)
  }

  var lines = List<Line>()
  for line in hose {
    HoseLine { item_id, quantity } = line
    lines.push(Line { item_id, pump_id: none, quantity, from_fire_id: from, to_fire_id: to })
  }

  for line in listed {
    (item_id, pump_id) = (pumps.find(edit tx, line.pump_id).item_id, line.pump_id)
    lines.push(Line { item_id, pump_id, quantity: 1, from_fire_id: from, to_fire_id: to })
  }

  lines
}

pub data Issue { to_fire_id: Int, on: Day, hose: List<HoseLine> = [], pumps: List<PumpLine> = [] }
pub Issue is Json

pub fn Issue.checked(self, edit tx: Tx) -> Paper {
  fires.check_exists(edit tx, @to_fire_id)
  lines = lines_of(edit tx, none, @to_fire_id, @hose, @pumps)
  for pump_id, alike in @pumps.group_by(line => line.pump_id) {
    if alike.size > 1 {
      fail error.bad_request("Pump {pump_id} is listed twice.", code: "listed_twice")
    }
  }

  Paper { kind: :issue, on: @on, lines, readings: @pumps }
}

pub data Handover {
  from_fire_id: Int,
  to_fire_id: Int,
  on: Day,
  hose: List<HoseLine> = [],
  pumps: List<PumpLine> = [],
}

pub Handover is Json

// This records what a crew did, so it accepts a pump that's due for service.
pub fn Handover.checked(self, edit tx: Tx) -> Paper {
  if @from_fire_id == @to_fire_id {
    fail error.bad_request("A fire can't hand gear to itself.", code: "same_fire")
  }

  fires.check_exists(edit tx, @to_fire_id)
  lines = lines_of(edit tx, @from_fire_id, @to_fire_id, @hose, @pumps)
  Paper { kind: :handover, on: @on, lines, readings: @pumps }
}

pub data Load { from_fire_id: Int, hose: List<HoseLine> = [], pumps: List<PumpLine> = [] }
pub Load is Json

pub data MixedReturn { on: Day, loads: List<Load> }
pub MixedReturn is Json

pub fn MixedReturn.checked(self, edit tx: Tx) -> Paper {
  if @loads.is_empty() {
    fail error.bad_request("List at least one load.", code: "no_gear")
  }

  var lines = List<Line>()
  for load in @loads {
    lines.append(lines_of(edit tx, load.from_fire_id, none, load.hose, load.pumps))
  }

  Paper { kind: :gear_return, on: @on, lines, readings: @loads.flat_map(load => load.pumps) }
}
