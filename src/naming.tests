// Grades that name the fire where the damage was done.
import json
import keys
import server/scenarios { Reply }
import server/test_db
import ./july {
  alder, amend, birch, cedar, enter, gear_return, grade_pile, handover, issue, lengths,
  mixed_return, owed, pump_at, with_empty_books,
}
import ./scene { add_account, adjusted, admin, refusal, test_keys }

with scenarios
with Keys, keys.KeyChecks = test_keys()

// Returns a member of a grade's JSON.
fn found(kind: Str, quantity: Int, dollars: Int, at: Int? = none) -> Text {
  var finding = json.object().put("quantity", quantity).put("cost", dollars)
  if at is some(fire_id) { finding = finding.put("at_fire_id", fire_id) }
  "{json.quote(kind)}:{finding.finish()}"
}

fn grade_of(findings: [Text]) -> Text { "\{{findings.join(",")}}" }
fn try_grade(findings: [Text]) -> Reply { admin().post("/piles/1/grade", grade_of(findings)) }
fn saved_grade() -> Reply { admin().get("/piles/1/grade") }
fn charges_of(fire_id: Int) -> Text { admin().get("/fires/{fire_id}/charges").json_at("items") }

// Alder has 40 lengths for 30 days, and Birch for 2. Movement 2 is the handover.
fn pass_late_in_july() {
  enter([issue(alder, 1, lengths(40)), handover(alder, birch, 31, lengths(40))])
  back = `{"on":"2026-08-02","loads":[{"from_fire_id":2,` + lengths(40) + "}]}"
  expect admin().post("/returns", back).status() == 201
}

fn ten_burned(at: Int?) -> List<Text> { [found("cleaning", 30, 160), found("loss", 10, 1500, at)] }

const loss_at_birch: Str = """
  \{"id":2,"kind":"loss","quantity":10,"amount":1500.00,"at_fire_id":2,"charges":[\{"fire_id":2,"amount":1500.00}]}
  """

test "a cost that names a fire is charged to it alone, and says so" {
  with_empty_books(() => {
    pass_late_in_july()
    graded = try_grade(ten_burned(birch))
    expect graded.status() == 201 and saved_grade().body == graded.body
    expect graded.json_at("costs.0")
      == `{"id":1,"kind":"cleaning","quantity":30,"amount":160.00,`
        + `"charges":[{"fire_id":1,"amount":150.00},{"fire_id":2,"amount":10.00}]}`
    expect graded.json_at("costs.1") == loss_at_birch
    expect owed() == ["150.00", "1510.00", "0.00"]
    expect admin().get("/totals").json_at("recorded.total") == "1660.00"
    expect charges_of(alder)
      == `[{"cost_id":1,"pile_id":1,"item_id":1,"kind":"cleaning","amount":150.00}]`
    expect charges_of(birch)
      == `[{"cost_id":1,"pile_id":1,"item_id":1,"kind":"cleaning","amount":10.00},`
        + `{"cost_id":2,"pile_id":1,"item_id":1,"kind":"loss","amount":1500.00,"at_fire_id":2}]`
    expect adjusted(alder) == [] and adjusted(birch) == []
  })
}

test "the name outlasts an amendment, and goes when the grade is withdrawn" {
  with_empty_books(() => {
    pass_late_in_july()
    grade_pile(1, grade_of(ten_burned(birch)))
    expect amend([], [handover(alder, birch, 17, lengths(40)).replacing(2)]).status() == 201
    expect saved_grade().json_at("costs.0.charges")
      == `[{"fire_id":1,"amount":80.00},{"fire_id":2,"amount":80.00}]`
    expect saved_grade().json_at("costs.1") == loss_at_birch
    expect owed() == ["80.00", "1580.00", "0.00"]
    expect adjusted(alder) == ["cleaning: 150.00 to 80.00"]
    expect adjusted(birch) == ["cleaning: 10.00 to 80.00"]

    expect admin().delete("/piles/1/grade").status() == 204
    expect adjusted(alder)[1..] == ["cleaning: 80.00 to 0.00"]
    expect adjusted(birch)[1..] == ["cleaning: 80.00 to 0.00", "loss: 1500.00 to 0.00"]
    again = try_grade(ten_burned(none))
    expect again.status() == 201 and not again.contains("at_fire_id")
    expect owed() == ["830.00", "830.00", "0.00"]
  })
}

test "a pump's repair can name any fire that it passed through" {
  with_empty_books(() => {
    enter([
      issue(alder, 1, pump_at(0)),
      handover(alder, birch, 3, pump_at(10)),
      handover(birch, cedar, 6, pump_at(20)),
      gear_return(cedar, 11, pump_at(50)),
    ])
    grade_pile(1, grade_of([found("repair", 1, 450, alder), found("cleaning", 1, 50)]))
    expect owed() == ["460.00", "15.00", "25.00"]
    expect admin().get("/pumps/1/whereabouts").text_at("place") == "warehouse"
  })
}

// Alder and Birch each have 20 of the pile's lengths for ten days. Movement 3 is the return.
fn return_twenty_each() {
  back = mixed_return(11, [(alder, lengths(20)), (birch, lengths(20))])
  enter([issue(alder, 1, lengths(20)), issue(birch, 1, lengths(20)), back])
}

test "each finding names its own fire, or none" {
  with_empty_books(() => {
    return_twenty_each()
    findings = [
      found("cleaning", 40, 200),
      found("repair", 3, 90, alder),
      found("loss", 2, 300, birch),
    ]
    expect try_grade(findings).status() == 201 and owed() == ["190.00", "400.00", "0.00"]
  })
}

fn expect_ungraded() {
  expect saved_grade().status() == 404 and test_db.rows("select id from cost").is_empty()
  expect owed() == ["0.00", "0.00", "0.00"]
}

test "an id has to be a fire's, and only the warehouse can name one" {
  with_empty_books(() => {
    pass_late_in_july()
    for id in [999, 0, -1] {
      expect refusal(try_grade(ten_burned(id))) == "404 no_such_fire"
    }

    for id in [`"Birch"`, `"2"`, "2.5", "true"] {
      body = grade_of(ten_burned(999)).replace("999", id)
      expect admin().post("/piles/1/grade", body).status() == 400
    }

    findings = grade_of(ten_burned(birch))
    expect add_account("olga", "supply_officer").post("/piles/1/grade", findings).status() == 403
    expect_ungraded()
    expect add_account("walt", "warehouse").post("/piles/1/grade", findings).status() == 201
  })
}

test "a null names no fire" {
  with_empty_books(() => {
    pass_late_in_july()
    grade_pile(1, `{"loss":{"quantity":10,"cost":1500,"at_fire_id":null}}`)
    expect owed() == ["1406.25", "93.75", "0.00"] and not saved_grade().contains("at_fire_id")
  })
}
