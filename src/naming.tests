// Grades that name the fire where the damage was done.
import json
import keys
import tasks
import server/scenarios { Reply }
import server/test_db
import ./scene {
  add_account, adjusted, admin, alder, all_rows, amend, birch, cedar, enter, enter_grade,
  gear_return, grade, handover, has_charges, issue, lengths, mixed_return, owed, pump_at, refusal,
  test_keys, with_empty_books,
}

with scenarios
with Keys, keys.KeyChecks = test_keys()

// Returns a member of a grade's JSON.
fn found(kind: Str, quantity: Int, dollars: Int, at: Int? = none) -> Text {
  var finding = json.object().put("quantity", quantity).put("cost", dollars)
  if at is some(fire_id) { finding = finding.put("at_fire_id", fire_id) }
  "{json.quote(kind)}:{finding.finish()}"
}

fn grade_of(findings: [Text]) -> Text { "\{{findings.join(",")}}" }
fn try_grade(findings: [Text]) -> Reply { grade(1, grade_of(findings)) }
fn saved_grade() -> Reply { admin().get("/piles/1/grade") }
fn charges_of(fire_id: Int) -> Text { admin().get("/fires/{fire_id}/charges").json_at("items") }

// Alder has 40 lengths for 30 days, and Birch for 2. Movement 2 is the handover.
fn pass_late_in_july() {
  enter([
    issue(alder, "2026-07-01", lengths(40)),
    handover(alder, birch, "2026-07-31", lengths(40)),
  ])
  enter([gear_return(birch, "2026-08-02", lengths(40))])
}

fn ten_burned(at: Int?) -> List<Text> { [found("cleaning", 30, 160), found("loss", 10, 1500, at)] }

const loss_at_birch: Str = """
  \{"id":2,"kind":"loss","quantity":10,"amount":1500.00,"at_fire_id":2,"charges":[\{"fire_id":2,"amount":1500.00}]}
  """

test "a cost that names a fire is charged to it alone, and says so" {
  with_empty_books(() => {
    pass_late_in_july()
    graded = try_grade(ten_burned(birch))
    expect graded.status() == 201 and saved_grade().body == graded.body
    expect graded.json_at("costs.0")
      == `{"id":1,"kind":"cleaning","quantity":30,"amount":160.00,`
        + `"charges":[{"fire_id":1,"amount":150.00},{"fire_id":2,"amount":10.00}]}`
    expect graded.json_at("costs.1") == loss_at_birch
    expect owed() == ["150.00", "1510.00", "0.00"]
    expect admin().get("/totals").json_at("recorded.total") == "1660.00"
    expect charges_of(alder)
      == `[{"cost_id":1,"pile_id":1,"item_id":1,"kind":"cleaning","amount":150.00}]`
    expect charges_of(birch)
      == `[{"cost_id":1,"pile_id":1,"item_id":1,"kind":"cleaning","amount":10.00},`
        + `{"cost_id":2,"pile_id":1,"item_id":1,"kind":"loss","amount":1500.00,"at_fire_id":2}]`
    expect adjusted(alder) == [] and adjusted(birch) == []
  })
}

test "the name outlasts an amendment, and goes when the grade is withdrawn" {
  with_empty_books(() => {
    pass_late_in_july()
    enter_grade(1, grade_of(ten_burned(birch)))
    expect amend([], [handover(alder, birch, "2026-07-17", lengths(40)).replacing(2)]).status()
      == 201
    expect saved_grade().json_at("costs.0.charges")
      == `[{"fire_id":1,"amount":80.00},{"fire_id":2,"amount":80.00}]`
    expect saved_grade().json_at("costs.1") == loss_at_birch
    expect owed() == ["80.00", "1580.00", "0.00"]
    expect adjusted(alder) == ["cleaning: 150.00 to 80.00"]
    expect adjusted(birch) == ["cleaning: 10.00 to 80.00"]

    expect admin().delete("/piles/1/grade").status() == 204
    expect adjusted(alder)[1..] == ["cleaning: 80.00 to 0.00"]
    expect adjusted(birch)[1..] == ["cleaning: 80.00 to 0.00", "loss: 1500.00 to 0.00"]
    again = try_grade(ten_burned(none))
    expect again.status() == 201 and not again.contains("at_fire_id")
    expect owed() == ["830.00", "830.00", "0.00"]
  })
}

test "a pump's repair can name any fire that it passed through" {
  with_empty_books(() => {
    enter([
      issue(alder, "2026-07-01", pump_at(0)),
      handover(alder, birch, "2026-07-03", pump_at(10)),
      handover(birch, cedar, "2026-07-06", pump_at(20)),
      gear_return(cedar, "2026-07-11", pump_at(50)),
    ])
    enter_grade(1, grade_of([found("repair", 1, 450, alder), found("cleaning", 1, 50)]))
    expect owed() == ["460.00", "15.00", "25.00"]
    expect admin().get("/pumps/1/whereabouts").text_at("place") == "warehouse"
  })
}

// Alder and Birch each have 20 of the pile's lengths for ten days. Movement 3 is the return.
fn return_twenty_each() {
  back = mixed_return("2026-07-11", [(alder, lengths(20)), (birch, lengths(20))])
  enter([issue(alder, "2026-07-01", lengths(20)), issue(birch, "2026-07-01", lengths(20)), back])
}

test "each finding names its own fire, or none" {
  with_empty_books(() => {
    return_twenty_each()
    findings = [
      found("cleaning", 40, 200),
      found("repair", 3, 90, alder),
      found("loss", 2, 300, birch),
    ]
    expect try_grade(findings).status() == 201 and owed() == ["190.00", "400.00", "0.00"]
  })
}

fn expect_ungraded() {
  expect saved_grade().status() == 404 and test_db.rows("select id from cost").is_empty()
  expect owed() == ["0.00", "0.00", "0.00"]
}

test "an id has to be a fire's, and only the warehouse can name one" {
  with_empty_books(() => {
    pass_late_in_july()
    for id in [999, 0, -1] {
      expect refusal(try_grade(ten_burned(id))) == "404 no_such_fire"
    }

    for id in [`"Birch"`, `"2"`, "2.5", "true"] {
      body = grade_of(ten_burned(999)).replace("999", id)
      expect grade(1, body).status() == 400
    }

    findings = grade_of(ten_burned(birch))
    expect add_account("olga", "supply_officer").post("/piles/1/grade", findings).status() == 403
    expect_ungraded()
    expect add_account("walt", "warehouse").post("/piles/1/grade", findings).status() == 201
  })
}

test "a null names no fire" {
  with_empty_books(() => {
    pass_late_in_july()
    enter_grade(1, `{"loss":{"quantity":10,"cost":1500,"at_fire_id":null}}`)
    expect owed() == ["1406.25", "93.75", "0.00"] and not saved_grade().contains("at_fire_id")
  })
}

// ## A fire that can't have had the gear

test "a fire that held none of the pile can't be named, even if it had hose from the same issue" {
  with_empty_books(() => {
    enter([
      issue(alder, "2026-07-01", lengths(40)),
      handover(alder, cedar, "2026-07-02", lengths(10)),
      gear_return(alder, "2026-07-11", lengths(30)),
    ])
    refused = try_grade([found(each("cleaning", "repair", "loss"), 1, 90, cedar)])
    expect refusal(refused) == "409 not_at_fire"
    expect_ungraded()
  })
}

test "a fire can't have lost more than it held, but any cleaning or repair can be put down to it" {
  with_empty_books(() => {
    return_twenty_each()
    others = [found("cleaning", 40, 200, alder), found("repair", 21, 90, alder)]
    refused = try_grade(others + [found("loss", 21, 300, alder)])
    expect refusal(refused) == "409 not_at_fire"
    expect refused.contains("Pile 1's loss names fire 1, which would have held 20 of that pile.")
    expect_ungraded()
    enter_grade(1, grade_of(others + [found("loss", 20, 300, alder)]))
    expect owed() == ["590.00", "0.00", "0.00"]
  })
}

test "all of a fire's chains count toward what it held, but hose that came twice counts once" {
  with_empty_books(() => {
    enter([
      issue(alder, "2026-07-01", lengths(5)),
      handover(alder, birch, "2026-07-02", lengths(5)),
      handover(birch, alder, "2026-07-03", lengths(5)),
      issue(alder, "2026-07-04", lengths(2)),
      issue(cedar, "2026-07-04", lengths(9)),
      mixed_return("2026-07-05", [(alder, lengths(7)), (cedar, lengths(9))]),
    ])
    expect refusal(try_grade([found("loss", 8, 80, alder)])) == "409 not_at_fire"
    expect try_grade([found("loss", 7, 70, alder)]).status() == 201
  })
}

// Pile 1 is ten lengths that went from Alder to Birch. Birch has ten more, which came later.
fn return_alders_hose() {
  enter([
    issue(alder, "2026-07-01", lengths(10)),
    handover(alder, birch, "2026-07-05", lengths(10)),
    issue(birch, "2026-07-06", lengths(10)),
    gear_return(birch, "2026-07-11", lengths(10)),
  ])
}

test "no change of movements leaves a fire charged for gear that it no longer held" {
  with_empty_books(() => {
    return_alders_hose()
    enter_grade(1, grade_of([found(each("cleaning", "repair", "loss"), 4, 400, alder)]))
    (route, before) = (each("late", "withdrawn", "amended"), all_rows())
    expect refusal(take_alder_out(route)) == "409 not_at_fire" and all_rows() == before

    expect admin().delete("/piles/1/grade").status() == 204
    expect take_alder_out(route).status() < 300 and owed() == ["0.00", "0.00", "0.00"]
  })
}

fn take_alder_out(route: Str) -> Reply {
  match route {
    "late" => issue(birch, "2026-07-02", lengths(10)).send()
    "withdrawn" => admin().delete("/movements/2")
    else => amend([], [issue(birch, "2026-07-02", lengths(10)).replacing(3)])
  }
}

test "a late paper may leave a fire with just as many as it lost, and no fewer" {
  with_empty_books(() => {
    return_alders_hose()
    enter_grade(1, grade_of([found("loss", 4, 400, alder)]))
    expect issue(birch, "2026-07-02", lengths(6)).send().status() == 201
    expect refusal(issue(birch, "2026-07-02", lengths(1)).send()) == "409 not_at_fire"
    expect owed() == ["400.00", "0.00", "0.00"] and adjusted(alder) == []
  })
}

test "only an amendment's end result has to suit the named fire" {
  with_empty_books(() => {
    return_alders_hose()
    enter_grade(1, grade_of([found("loss", 10, 400, alder)]))
    by_cedar = [
      handover(alder, cedar, "2026-07-02", lengths(10)),
      handover(cedar, birch, "2026-07-03", lengths(10)),
    ]
    expect amend([2], by_cedar).status() == 201
    expect owed() == ["400.00", "0.00", "0.00"] and not has_charges(cedar)
  })
}

test "a pump's loss can't be left with a fire that never had it" {
  with_empty_books(() => {
    enter([issue(alder, "2026-07-01", pump_at(0)), gear_return(alder, "2026-07-11", pump_at(50))])
    expect refusal(try_grade([found("loss", 1, 4200, birch)])) == "409 not_at_fire"
    enter_grade(1, grade_of([found("loss", 1, 4200, alder)]))
    at_birch = [
      issue(birch, "2026-07-01", pump_at(0)).replacing(1),
      gear_return(birch, "2026-07-11", pump_at(50)).replacing(2),
    ]
    expect refusal(amend([], at_birch)) == "409 not_at_fire"
    expect owed() == ["4200.00", "0.00", "0.00"]
  })
}

test "of a grade and a late paper that rules it out, sent at once, just one is taken" {
  with_empty_books(() => {
    return_alders_hose()
    grade_at = each(0, 1)
    statuses = tasks.map_index(2, at => {
      if at == grade_at {
        try_grade([found("loss", 4, 400, alder)]).status()
      } else {
        take_alder_out("late").status()
      }
    })

    expect statuses.sorted() == [201, 409]
    expect has_charges(alder) == (statuses[grade_at] == 201)
  })
}
