import keys
import server/scenarios
import ./scene {
  add_fire, add_item, add_pump, admin, enter, enter_grade, gear_at, gear_return, handover, hose,
  issue, lengths, mixed_return, pump, refusal, test_keys, traced, with_empty_books, with_server,
}

with scenarios
with Keys, keys.KeyChecks = test_keys()

test "hose is followed through each fire, and what arrived first leaves first" {
  with_server(() => {
    (alder, birch, cedar) = (add_fire("Alder"), add_fire("Birch"), add_fire("Cedar"))
    item = add_item("Hose", "hose")
    enter([issue(alder, "2027-02-01", hose(item, 30))])

    // It's recorded before the handover, but arrived later.
    enter([issue(birch, "2027-02-06", hose(item, 10))])
    enter([
      handover(alder, birch, "2027-02-05", hose(item, 20)),
      handover(birch, cedar, "2027-02-08", hose(item, 25)),
    ])

    returned = mixed_return("2027-02-08", [(cedar, hose(item, 25)), (alder, hose(item, 10))]).send()
    expect traced(returned.int_at("lines.0.pile_id"))
      == ["20: 1 for 4, 2 for 3, 3 for 1", "5: 2 for 2, 3 for 1", "10: 1 for 7"]
    expect gear_at(alder) == "[]" and gear_at(birch) == `[{"item_id":1,"quantity":5}]`
  })
}

test "a mixed return makes a pile of each kind of hose, and of each pump" {
  with_server(() => {
    (alder, birch, model) = (add_fire("Alder"), add_fire("Birch"), add_item("Mark 3", "pump"))
    (thin, wide) = (add_item("Thin", "hose"), add_item("Wide", "hose"))
    loads = [
      (alder, "{hose(thin, 4)},{pump(add_pump(model, "P-1"), 0)}"),
      (birch, "{hose(thin, 5)},{pump(add_pump(model, "P-2"), 0)}"),
      (birch, hose(wide, 6)),
    ]
    for (fire_id, gear) in loads { enter([issue(fire_id, "2027-02-01", gear)]) }

    enter([mixed_return("2027-02-03", loads)])
    listed = json.decode<List<Pile>>(admin().get("/piles").json_at("items"))
    expect listed.map(pile => pile.quantity) == [9, 1, 1, 6]
    expect traced(2) == ["1: 1 for 2"] and traced(4) == ["6: 2 for 2"]
  })
}

test "a return that lists the same gear twice is refused whole" {
  with_server(() => {
    (alder, item) = (add_fire("Alder"), add_item("Hose", "hose"))
    enter([issue(alder, "2027-02-01", hose(item, 10))])
    expect refusal(
      mixed_return("2027-02-02", [(alder, hose(item, 6)), (alder, hose(item, 6))]).send()
    ) == "409 not_held"
    expect refusal(mixed_return("2027-02-02", []).send()) == "400 no_gear"
    expect gear_at(alder) == `[{"item_id":1,"quantity":10}]`
  })
}

fn ids_listed(query: Str) -> List<Int> {
  json.decode<List<Pile>>(admin().get("/piles?{query}").json_at("items")).map(pile => pile.id)
}

test "a pile is graded even if it has no costs, and only then has a grade to withdraw" {
  with_empty_books(() => {
    enter([
      issue(scene.alder, "2026-07-01", lengths(20)),
      gear_return(scene.alder, "2026-07-05", lengths(10)),
      gear_return(scene.alder, "2026-07-06", lengths(10)),
    ])
    enter_grade(1, `{}`)
    expect ids_listed("is_graded=true") == [1] and ids_listed("is_graded=false") == [2]
    expect admin().delete("/piles/2/grade").status() == 404
  })
}
