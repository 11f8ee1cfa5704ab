// Papers that come late, or are withdrawn from under later ones.
import keys
import tasks
import server/scenarios
import ./scene {
  adjusted, admin, alder, birch, cedar, enter, enter_grade, gear_return, handover, has_charges,
  hose_at, issue, lengths, mixed_return, owed, pump_at, refusal, test_keys, traced,
  with_empty_books,
}

with scenarios
with Keys, keys.KeyChecks = test_keys()

// Movements 1 to 3 leave Birch with the whole bill.
fn bill_birch() {
  enter([
    issue(alder, "2026-07-01", lengths(40)),
    issue(birch, "2026-07-09", lengths(40)),
    gear_return(birch, "2026-07-11", lengths(40)),
  ])
  enter_grade(1, `{"cleaning":{"quantity":40,"cost":200.00},"loss":{"quantity":2,"cost":300.00}}`)
  expect owed() == ["0.00", "500.00", "0.00"]
}

test "a late handover takes its place, and the pile's costs are divided again" {
  with_empty_books(() => {
    bill_birch()
    enter([handover(alder, birch, "2026-07-03", lengths(40))])
    expect traced(1) == ["40: 1 for 2, 2 for 8"] and hose_at(birch) == 40
    expect owed() == ["100.00", "400.00", "0.00"]
    grade = admin().get("/piles/1/grade")
    expect grade.int_at("costs.0.id") == 1 and grade.int_at("costs.1.id") == 2
    expect admin().get("/totals").json_at("recorded.total") == "500.00"
    expect adjusted(alder) == ["cleaning: 0.00 to 40.00", "loss: 0.00 to 60.00"]
    expect adjusted(birch) == ["cleaning: 200.00 to 160.00", "loss: 300.00 to 240.00"]
  })
}

test "a movement can be withdrawn if later ones can do without it" {
  with_empty_books(() => {
    bill_birch()
    enter([handover(alder, birch, "2026-07-03", lengths(40))])
    expect admin().delete("/movements/4").status() == 204
    expect owed() == ["0.00", "500.00", "0.00"] and not has_charges(alder) and hose_at(alder) == 40
    expect adjusted(alder).size == 4 and adjusted(birch).size == 4
    expect refusal(admin().delete("/movements/2")) == "409 moved_again"

    expect admin().delete("/piles/1/grade").status() == 204
    expect admin().delete("/movements/3").status() == 204
    expect adjusted(birch)[4..] == ["cleaning: 200.00 to 0.00", "loss: 300.00 to 0.00"]
    expect adjusted(alder).size == 4
  })
}

test "a late paper is refused if it, or any later movement, would lack its hose" {
  with_empty_books(() => {
    enter([
      issue(alder, "2026-07-01", lengths(40)),
      issue(alder, "2026-07-21", lengths(40)),
      gear_return(alder, "2026-07-28", lengths(40)),
    ])
    enter_grade(1, `{"repair":{"quantity":1,"cost":270.00}}`)
    too_many = handover(alder, birch, "2026-07-11", lengths(41)).send()
    expect refusal(too_many) == "409 not_held" and too_many.contains("handover of 2026-07-11")

    enter([handover(alder, birch, "2026-07-11", lengths(40))])
    expect traced(1) == ["40: 1 for 7"] and owed()[0] == "270.00" and adjusted(alder) == []
    one_more = handover(alder, birch, "2026-07-22", lengths(1)).send()
    expect refusal(one_more) == "409 not_held" and one_more.contains("return of 2026-07-28")
    expect admin().get("/movements").int_at("items.size") == 4
  })
}

// Birch loses ten lengths. By movements 1 to 4, they had come from Alder.
fn lose_hose_at_birch() {
  enter([
    issue(alder, "2026-07-01", lengths(10)),
    handover(alder, birch, "2026-07-05", lengths(10)),
  ])
  enter([issue(birch, "2026-07-07", lengths(10)), gear_return(birch, "2026-07-11", lengths(10))])
  enter_grade(1, `{"loss":{"quantity":10,"cost":1000.00}}`)
  expect owed() == ["400.00", "600.00", "0.00"]
}

test "a fire doesn't stay charged for a loss of hose that it turns out not to have held" {
  with_empty_books(() => {
    lose_hose_at_birch()
    enter([handover(birch, cedar, "2026-07-06", lengths(10))])
    expect owed() == ["0.00", "1000.00", "0.00"] and hose_at(cedar) == 10
    expect not has_charges(alder) and not has_charges(cedar)
  })
}

test "a pump can't be issued late if its next issue would then find it out" {
  with_empty_books(() => {
    enter([issue(cedar, "2026-07-16", pump_at(50))])
    early = issue(alder, "2026-07-02", pump_at(0)).send()
    expect refusal(early) == "409 not_in_warehouse" and early.contains("issue of 2026-07-16")
  })
}

test "a late paper for one of a mixed return's fires leaves its chains in their order" {
  with_empty_books(() => {
    enter([issue(alder, "2026-07-05", lengths(3)), issue(birch, "2026-07-05", lengths(2))])
    returned = mixed_return("2026-07-09", [
      (alder, lengths(1)),
      (birch, lengths(2)),
      (alder, lengths(2)),
    ]).send()
    enter([issue(alder, "2026-07-01", lengths(2))])
    expect traced(1) == ["1: 1 for 8", "2: 2 for 4", "1: 1 for 8", "1: 1 for 4"]
    expect admin().get("/movements/3").body == returned.body
  })
}

test "late papers and a grade that are entered at once end as they would one by one" {
  with_empty_books(() => {
    enter([
      issue(alder, "2026-07-01", lengths(40)),
      issue(birch, "2026-07-09", lengths(40)),
      gear_return(birch, "2026-07-11", lengths(40)),
    ])
    late = [
      handover(alder, birch, "2026-07-03", lengths(40)),
      issue(cedar, "2026-07-01", lengths(10)),
    ]
    first = each(0..4)
    _ = tasks.map_index(4, at => {
      if at != first { scenarios.wait(1ms * at) }
      match at {
        0 => enter_grade(1, `{"cleaning":{"quantity":40,"cost":200.00}}`)
        1 => enter([late[0]])
        2 => enter([late[1], handover(cedar, birch, "2026-07-02", lengths(10))])
        else => enter([issue(birch, "2026-07-12", lengths(5))])
      }
    })

    expect traced(1) == ["10: 3 for 1, 2 for 9", "30: 1 for 2, 2 for 8"]
    expect owed() == ["30.00", "165.00", "5.00"] and hose_at(birch) == 55
  })
}
