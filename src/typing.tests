// The same season is typed twice, each time with its own hose: once in date order, and once not.
import keys
import random
import server/scenarios
import ./scene {
  Paper, add_item, admin, amend, enter_grade, gear_return, handover, hose, issue, mixed_return,
  refusal, test_keys, traced, with_empty_books,
}

with scenarios
with Keys, keys.KeyChecks = test_keys()

// Returns each day's papers. Quantities are small and costs are a few cents, so ties are common.
fn draw_season(seed: Int, item_id: Int) -> List<List<Paper>> {
  var rng = random.new(seed), held = [0, 0, 0, 0], days = List<List<Paper>>()
  for day in 1..=10 {
    on = "2026-07-{day.zero_pad(2)}"
    var papers = List<Paper>()
    for _ in 0..1 + rng.below(4) {
      (from, quantity) = (1 + rng.below(3), 1 + rng.below(3))
      (other, gear) = (1 + (from + rng.below(2)) % 3, hose(item_id, quantity))
      if held[from] < quantity or rng.below(4) == 0 {
        papers.push(issue(from, on, hose(item_id, 2 * quantity)))
        held[from] += 3 * quantity
      } else if rng.below(2) == 0 {
        papers.push(handover(from, other, on, gear))
        held[other] += quantity
      } else if held[other] >= quantity {
        papers.push(mixed_return(on, [(from, copy gear), (other, copy gear)]))
        held[other] -= quantity
      } else {
        papers.push(gear_return(from, on, gear))
      }

      held[from] -= quantity
    }

    days.push(papers)
  }

  days
}

// The cleaning names a fire that sent the pile back, so no order of typing rules it out.
fn findings(sender: Int) -> Text {
  `{"repair":{"quantity":1,"cost":0.03},"loss":{"quantity":1,"cost":0.01},`
    + `"cleaning":{"quantity":1,"cost":0.02,"at_fire_id":`
    + "{sender}}}"
}

// Returns each pile's chains and charges, in date order. A pile is graded as soon as it's in, and a
// day that's refused is sent again with the next.
fn type_season(days: [List<Paper>], order: [Int]) -> List<List<Text>> {
  var waiting = List<(Int, Paper)>(), piles = List.filled(days.size, List<Int>())
  for next in order {
    waiting.extend(days[next].map(paper => (next, paper)))
    reply = amend([], waiting.map(each => each.1))
    if reply.status() != 201 {
      expect refusal(reply) == "409 not_held"
      continue
    }

    for at, (day, paper) in waiting {
      if paper.kind != "return" { continue }
      id = reply.int_at("movements.{at}.lines.0.pile_id")
      enter_grade(id, findings(reply.int_at("movements.{at}.lines.0.from_fire_id")))
      piles[day].push(id)
    }

    waiting.clear()
  }

  expect waiting.is_empty()
  piles.flat_map(ids => ids).map(id => {
    grade = admin().get("/piles/{id}/grade")
    traced(id) + [0, 1, 2].map(at => grade.json_at("costs.{at}.charges"))
  })
}

test "the chains and charges are the same to the cent, whichever day is typed first" (seed: u32) {
  set_time_limit(120s)
  with_empty_books(() => {
    var order = List.filled_by(10, day => day), rng = random.new(seed)
    in_order = type_season(draw_season(seed, 1), order)
    rng.shuffle(edit order)
    expect type_season(draw_season(seed, add_item("Wide", "hose")), order) == in_order
  })
}
