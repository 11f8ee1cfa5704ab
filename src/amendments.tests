import keys
import server/scenarios
import ./scene {
  Paper, add_account, adjusted, admin, alder, all_rows, amend, amendment, birch, cedar, enter,
  enter_grade, gear_at, gear_return, grade, handover, hose_at, issue, lengths, owed, pump_at,
  refusal, test_keys, traced, with_empty_books,
}

with scenarios
with Keys, keys.KeyChecks = test_keys()

fn both(quantity: Int, hours: Int) -> Text { "{lengths(quantity)},{pump_at(hours)}" }
fn pump_is_at() -> Int { admin().get("/pumps/1/whereabouts").int_at("fire_id") }

test "a return that was booked to the wrong fire is put right in one change" {
  with_empty_books(() => {
    (olga, walt) = (add_account("olga", "supply_officer"), add_account("walt", "warehouse"))
    enter([issue(alder, "2026-07-01", both(40, 0)), gear_return(alder, "2026-07-11", both(40, 50))])
    enter_grade(2, `{"repair":{"quantity":1,"cost":450.00}}`)
    enter_grade(1, `{"cleaning":{"quantity":40,"cost":200.00}}`)
    enter([issue(cedar, "2026-07-16", pump_at(50))])
    (passed, before) = (handover(alder, birch, "2026-07-03", both(40, 10)), all_rows())
    expect refusal(passed.send()) == "409 not_held"
    expect refusal(amend([], [passed, gear_return(birch, "2026-07-11", both(39, 50)).replacing(2)]))
      == "409 already_graded"
    body = amendment([], [passed, gear_return(birch, "2026-07-11", both(40, 50)).replacing(2)])
    expect walt.post("/amendments", body).status() == 403 and all_rows() == before

    amended = olga.post("/amendments", body)
    expect amended.status() == 201 and amended.text_at("movements.0.kind") == "handover"
    expect amended.json_at("movements.1") == admin().get("/movements/2").body
    expect amended.int_at("movements.1.recorded_by") == 2
    expect amended.json_at("movements.1.lines")
      == `[{"item_id":1,"quantity":40,"from_fire_id":2,"pile_id":1},`
        + `{"item_id":2,"pump_id":1,"quantity":1,"from_fire_id":2,"pile_id":2}]`
    expect owed() == ["130.00", "520.00", "0.00"]
    expect admin().get("/fires/{birch}/adjustments").int_at("items.0.changed_by") == 2
    expect pump_is_at() == cedar and admin().get("/pumps/1").int_at("meter_hours") == 50
  })
}

test "a pump's forgotten trip can be added, but no issue can come after its loss" {
  with_empty_books(() => {
    enter([issue(cedar, "2026-07-16", pump_at(50))])
    expect refusal(issue(alder, "2026-07-02", pump_at(0)).send()) == "409 not_in_warehouse"
    trip = amend(
      [],
      [issue(alder, "2026-07-02", pump_at(0)), gear_return(alder, "2026-07-09", pump_at(50))],
    )
    expect trip.status() == 201 and pump_is_at() == cedar
    (pile, loss) = (trip.int_at("movements.1.lines.0.pile_id"), `{"loss":{"quantity":1,"cost":9}}`)
    expect refusal(grade(pile, loss)) == "409 moved_again"
    enter_grade(pile, `{"repair":{"quantity":1,"cost":70.00}}`)
    expect owed() == ["70.00", "0.00", "0.00"]

    lost = gear_return(cedar, "2026-07-20", pump_at(50)).send()
    enter_grade(lost.int_at("lines.0.pile_id"), loss)
    before = all_rows()
    moved = [
      issue(cedar, "2026-06-10", pump_at(50)).replacing(1),
      gear_return(cedar, "2026-06-15", pump_at(50)).replacing(lost.int_at("id")),
    ]
    refused = amend([], moved)
    expect refusal(refused) == "409 not_in_warehouse" and refused.contains("issue of 2026-07-02")
    expect all_rows() == before
  })
}

// Movement 2 is a handover on July 3.
fn pass_and_clean() {
  enter([
    issue(alder, "2026-07-01", lengths(40)),
    handover(alder, birch, "2026-07-03", lengths(40)),
    gear_return(birch, "2026-07-11", lengths(40)),
  ])
  enter_grade(1, `{"cleaning":{"quantity":40,"cost":200.00}}`)
}

fn pass_on(on: Str) -> Paper { handover(alder, birch, on, lengths(40)).replacing(2) }

test "a replaced movement keeps its id, and so its place within a day" {
  with_empty_books(() => {
    pass_and_clean()
    expect amend([], [pass_on("2026-07-06")]).status() == 201
      and owed() == ["100.00", "100.00", "0.00"]
    expect refusal(amend([], [pass_on("2026-07-12")])) == "409 not_held"
    expect amend([], [pass_on("2026-07-11")]).status() == 201
      and owed() == ["181.82", "18.18", "0.00"]
    expect refusal(amend([2], [handover(alder, birch, "2026-07-11", lengths(40))]))
      == "409 not_held"
    expect adjusted(birch) == ["cleaning: 160.00 to 100.00", "cleaning: 100.00 to 18.18"]
  })
}

test "a late handover only comes before a return of its day if that's entered anew" {
  with_empty_books(() => {
    enter([issue(alder, "2026-07-01", lengths(40)), gear_return(alder, "2026-07-11", lengths(40))])
    passed = handover(alder, birch, "2026-07-11", lengths(40))
    back = gear_return(birch, "2026-07-11", lengths(40))
    expect refusal(amend([], [passed, back.replacing(2)])) == "409 not_held"

    amended = amend([2], [passed, back])
    expect amended.status() == 201
    pile = amended.int_at("movements.1.lines.0.pile_id")
    enter_grade(pile, `{"cleaning":{"quantity":40,"cost":200.00}}`)
    expect owed() == ["181.82", "18.18", "0.00"]
  })
}

test "hose that burned is billed to its own fire once its return has the day of the loss" {
  with_empty_books(() => {
    enter([
      issue(alder, "2026-06-01", lengths(10)),
      issue(birch, "2026-07-01", lengths(10)),
      handover(alder, birch, "2026-07-10", lengths(10)),
      gear_return(birch, "2026-07-20", lengths(10)),
      gear_return(birch, "2026-07-20", lengths(10)),
    ])
    enter_grade(2, `{"loss":{"quantity":10,"cost":1500.00}}`)
    expect owed() == ["1193.88", "306.12", "0.00"]

    expect amend([], [gear_return(birch, "2026-07-05", lengths(10)).replacing(5)]).status() == 201
    expect owed() == ["0.00", "1500.00", "0.00"]
    expect adjusted(alder) == ["loss: 1193.88 to 0.00"]
    expect adjusted(birch) == ["loss: 306.12 to 1500.00"]
  })
}

test "a graded pile is reported first, then missing gear, then a named fire, and last a meter" {
  with_empty_books(() => {
    enter([
      issue(alder, "2026-07-01", both(10, 20)),
      handover(alder, birch, "2026-07-05", lengths(10)),
      gear_return(birch, "2026-07-11", lengths(10)),
    ])
    enter_grade(1, `{"loss":{"quantity":4,"cost":400.00,"at_fire_id":1}}`)
    faulty = [
      gear_return(birch, "2026-07-11", lengths(9)).replacing(3),
      handover(alder, birch, "2026-07-12", lengths(99)),
      issue(birch, "2026-07-02", lengths(10)),
      handover(alder, birch, "2026-07-13", pump_at(5)),
    ]
    expect [0, 1, 2, 3].map(first => refusal(amend([], faulty[first..])))
      == ["409 already_graded", "409 not_held", "409 not_at_fire", "409 meter_backward"]

    found = admin().get("/pumps/1")
    expect found.int_at("meter_hours") == 20 and found.text_at("read_on") == "2026-07-01"
    expect owed() == ["400.00", "0.00", "0.00"]
  })
}

test "an amendment that makes no sense is refused, and changes nothing" {
  with_empty_books(() => {
    pass_and_clean()
    (before, extra) = (all_rows(), issue(alder, "2026-07-01", lengths(1)))
    expect refusal(admin().post("/amendments", `{}`)) == "400 empty_amendment"
    expect refusal(amend([], [])) == "400 empty_amendment"
    expect refusal(amend([2], [pass_on("2026-07-06")])) == "400 listed_twice"
    expect refusal(amend([2, 2], [])) == "400 listed_twice"
    expect refusal(amend([], [pass_on("2026-07-06"), pass_on("2026-07-07")])) == "400 listed_twice"
    expect refusal(amend([], [handover(alder, birch, "2026-07-03", lengths(40)).replacing(1)]))
      == "400 changed_kind"
    expect admin().post("/amendments", `{"withdraw":[999]}`).status() == 404
    expect amend([], [extra, extra.replacing(4)]).status() == 404
    expect refusal(amend([3], [gear_return(birch, "2026-07-11", lengths(40))]))
      == "409 already_graded"
    expect refusal(amend([1], [])) == "409 not_held"
    expect refusal(amend([], [extra, handover(alder, alder, "2026-07-02", lengths(1))]))
      == "400 same_fire"

    expect refusal(amend([], [extra, pass_on("2028-07-06")])) == "400 future_date"
    expect amend([], [issue(alder, "2026-07-01", lengths(1) + `,"from_fire_id":2`)]).status() == 400
    expect amend([], [Paper { ..extra, kind: "loan" }]).status() == 400
    expect extra.replacing(1).send().status() == 400
    expect all_rows() == before
  })
}

test "a replaced return keeps the piles that it still lists, and those with no grade may change" {
  with_empty_books(() => {
    enter([issue(alder, "2026-07-01", both(40, 0)), gear_return(alder, "2026-07-11", both(40, 50))])
    expect amend([], [gear_return(alder, "2026-07-12", lengths(30)).replacing(2)]).status() == 201
    expect traced(1) == ["30: 1 for 11"] and admin().get("/piles/2").status() == 404
    expect hose_at(alder) == 10 and pump_is_at() == alder
    expect admin().get("/pumps/1").int_at("meter_hours") == 0

    expect amend([2, 1], []).body == `{"movements":[]}`
    expect admin().get("/piles").int_at("items.size") == 0 and gear_at(alder) == "[]"
  })
}

test "only an issue that's new for its pump needs the pile before it to be graded" {
  with_empty_books(() => {
    enter([issue(birch, "2026-07-16", lengths(1)), issue(cedar, "2026-07-16", pump_at(0))])
    trip = [issue(alder, "2026-07-02", pump_at(0)), gear_return(alder, "2026-07-09", pump_at(0))]
    expect refusal(amend([2], trip + [issue(cedar, "2026-07-16", pump_at(0))]))
      == "409 not_in_warehouse"
    expect refusal(amend([2], trip + [issue(birch, "2026-07-16", both(1, 0)).replacing(1)]))
      == "409 not_in_warehouse"
    expect amend([], trip + [issue(birch, "2026-07-17", pump_at(0)).replacing(2)]).status() == 201
    expect pump_is_at() == birch
  })
}

test "new movements get ids as they're listed, but their meters are read by date" {
  with_empty_books(() => {
    (out, back) =
      (issue(alder, "2026-07-01", pump_at(30)), gear_return(birch, "2026-07-09", pump_at(40)))
    amended = amend([], [back, handover(alder, birch, "2026-07-05", pump_at(35)), out])
    expect [0, 1, 2].map(at => amended.int_at("movements.{at}.id")) == [1, 2, 3]
    expect admin().get("/pumps/1").int_at("meter_hours") == 40

    enter_grade(1, `{}`)
    backward = [
      gear_return(birch, "2026-07-19", pump_at(60)),
      handover(alder, birch, "2026-07-15", pump_at(45)),
      issue(alder, "2026-07-11", pump_at(50)),
    ]
    expect refusal(amend([], backward)) == "409 meter_backward"
  })
}

test "whatever fails during an amendment, its charges and adjustments are saved together, once" {
  set_time_limit(5m)
  with_empty_books(() => {
    pass_and_clean()
    officer = admin().with_header("idempotency-key", "amendment-1")
    body = amendment([], [pass_on("2026-07-06"), issue(cedar, "2026-07-02", lengths(5))])
    _ = simulate(() => officer.post("/amendments", body))
    expect officer.post("/amendments", body).status() == 201
    expect owed() == ["100.00", "100.00", "0.00"] and hose_at(cedar) == 5
    expect adjusted(alder) == ["cleaning: 40.00 to 100.00"]
  })
}
