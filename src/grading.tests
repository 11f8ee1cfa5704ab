import keys
import tasks
import server/scenarios
import server/test_db
import ./scene {
  add_fire, add_item, add_pump, admin, enter, gear_return, grade, handover, hose, issue,
  mixed_return, pump, refusal, return_passed_hose, test_keys, with_server,
}

with scenarios
with Keys, keys.KeyChecks = test_keys()

fn charged(graded: scenarios.Reply, at: Int) -> Text {
  charges = json.decode<List<Charge>>(graded.json_at("costs.{at}.charges"))
  charges.map(charge => "{charge.fire_id}: {charge.amount}").join(", ")
}

const every_finding: Str = """
  \{"cleaning":\{"quantity":10,"cost":100.00},"repair":\{"quantity":1,"cost":0.01},
  "loss":\{"quantity":2,"cost":300}}
  """

test "each cost is shared along the chain, and not left with the first fire" {
  with_server(() => {
    return_passed_hose()
    expect admin().get("/piles?is_graded=false").int_at("items.size") == 1
    graded = grade(1, every_finding)
    expect charged(graded, 0) == "1: 33.33, 2: 66.67"
    expect charged(graded, 1) == "1: 0.00, 2: 0.01"
    expect charged(graded, 2) == "1: 100.00, 2: 200.00"
    expect admin().get("/piles/1/grade").body == graded.body
    expect admin().get("/piles?is_graded=false").int_at("items.size") == 0
    expect admin().get("/piles").int_at("items.size") == 1
  })
}

test "a fire isn't charged for hose that moved on before its own arrived" {
  with_server(() => {
    (alder, birch, cedar) = (add_fire("Alder"), add_fire("Birch"), add_fire("Cedar"))
    ten = hose(add_item("Hose", "hose"), 10)
    enter([
      issue(alder, "2027-02-01", ten),
      handover(alder, birch, "2027-02-10", ten),
      issue(birch, "2027-02-02", ten),
      handover(birch, cedar, "2027-02-05", ten),
    ])
    enter([gear_return(cedar, "2027-02-12", ten)])
    graded = grade(1, `{"loss":{"quantity":5,"cost":500}}`)
    expect charged(graded, 0) == "2: 150.00, 3: 350.00"
  })
}

test "in a mixed return, a fire pays for no more lost hose than it had of that kind" {
  with_server(() => {
    (alder, birch, cedar) = (add_fire("Alder"), add_fire("Birch"), add_fire("Cedar"))
    (thin, wide) = (add_item("Thin", "hose"), add_item("Wide", "hose"))
    enter([
      issue(alder, "2027-02-01", hose(thin, 2)),
      issue(birch, "2027-02-20", hose(thin, 40)),
      issue(cedar, "2027-02-01", hose(wide, 9)),
    ])
    loads = [(alder, hose(thin, 2)), (birch, hose(thin, 40)), (cedar, hose(wide, 9))]
    findings = `{"cleaning":{"quantity":22,"cost":80},"loss":{"quantity":20,"cost":2000}}`
    enter([mixed_return("2027-02-21", loads)])
    graded = grade(1, findings)
    expect charged(graded, 0) == "1: 40.00, 2: 40.00"
    expect charged(graded, 1) == "1: 200.00, 2: 1800.00"
  })
}

test "the same finding is limited by what a fire held as a loss, but not as cleaning or a repair" {
  with_server(() => {
    (alder, birch, item) = (add_fire("Alder"), add_fire("Birch"), add_item("Hose", "hose"))
    enter([issue(alder, "2027-02-01", hose(item, 2)), issue(birch, "2027-02-20", hose(item, 40))])
    enter([mixed_return("2027-02-21", [(alder, hose(item, 2)), (birch, hose(item, 40))])])
    found = `{"quantity":20,"cost":2000}`
    graded = grade(1, `{"cleaning":` + found + `,"repair":` + found + `,"loss":` + found + "}")
    expect charged(graded, 0) == "1: 1000.00, 2: 1000.00"
    expect charged(graded, 1) == "1: 1000.00, 2: 1000.00"
    expect charged(graded, 2) == "1: 200.00, 2: 1800.00"
  })
}

test "a pump starts a new chain each time it's issued, until it's lost" {
  with_server(() => {
    (alder, birch) = (add_fire("Alder"), add_fire("Birch"))
    gear = pump(add_pump(add_item("Mark 3", "pump"), "P-1"), 0)
    enter([issue(alder, "2027-02-01", gear)])
    enter([gear_return(alder, "2027-02-05", gear)])
    expect refusal(issue(birch, "2027-02-06", gear).send()) == "409 not_in_warehouse"
    expect grade(1, `{}`).json_at("costs") == "[]"
    expect refusal(issue(birch, "2027-02-04", gear).send()) == "409 not_in_warehouse"
    enter([issue(birch, "2027-02-05", gear)])

    enter([gear_return(birch, "2027-02-09", gear)])
    graded = grade(2, `{"loss":{"quantity":1,"cost":4200}}`)
    expect charged(graded, 0) == "2: 4200.00"
    expect admin().get("/pumps/1/whereabouts").text_at("place") == "lost"
    expect refusal(issue(alder, "2027-02-10", gear).send()) == "409 not_in_warehouse"
  })
}

test "an impossible finding is refused, and the pile stays ungraded" {
  with_server(() => {
    return_passed_hose()
    too_many = `{"cleaning":{"quantity":1,"cost":1},"loss":{"quantity":11,"cost":1}}`
    expect refusal(grade(1, too_many)) == "400 more_than_returned"
    expect grade(1, `{"repair":{"quantity":1,"cost":-1}}`).status() == 400
    expect grade(1, `{"repair":{"quantity":1,"cost":0.005}}`).status() == 400
    expect admin().get("/piles/1/grade").status() == 404
    expect test_db.rows("select id from cost").is_empty()
  })
}

test "when two people grade a pile at once, it's charged once" {
  with_server(() => {
    return_passed_hose()
    findings = [`{"repair":{"quantity":1,"cost":9}}`, `{"loss":{"quantity":1,"cost":90}}`]
    statuses = tasks.map_index(2, at => grade(1, findings[at]).status())
    expect statuses.sorted() == [201, 409]
    expect test_db.rows("select id from cost").size == 1
  })
}

test "whatever fails during a grade, it's saved whole or not at all" {
  set_time_limit(5m)
  with_server(() => {
    return_passed_hose()
    findings = `{"repair":{"quantity":1,"cost":9}}`
    _ = simulate(() => grade(1, findings))
    _ = grade(1, findings)
    saved = admin().get("/piles/1/grade")
    expect saved.int_at("costs.size") == 1 and charged(saved, 0) == "1: 3.00, 2: 6.00"
  })
}

test "two fires with the same days share a loss evenly, even if each length was listed by itself" {
  with_server(() => {
    (alder, birch, item) = (add_fire("Alder"), add_fire("Birch"), add_item("Hose", "hose"))
    lines = List.filled(200, `{"item_id":1,"quantity":1}`).join(",")
    enter([
      issue(alder, "2027-02-01", `"hose":[` + lines + "]"),
      handover(alder, birch, "2027-02-05", hose(item, 200)),
    ])
    enter([gear_return(birch, "2027-02-09", hose(item, 200))])
    graded = grade(1, `{"loss":{"quantity":1,"cost":62}}`)
    expect charged(graded, 0) == "1: 31.00, 2: 31.00"
  })
}
