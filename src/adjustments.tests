import keys
import server/scenarios
import ./scene {
  add_account, adjusted, admin, enter_grade, refusal, return_passed_hose, test_keys, with_server,
}

with scenarios
with Keys, keys.KeyChecks = test_keys()

test "a withdrawn grade is listed for good, but a new one isn't, and nor is a charge of nothing" {
  with_server(() => {
    findings = `{"cleaning":{"quantity":1,"cost":30},"repair":{"quantity":1,"cost":0.01}}`
    return_passed_hose()
    enter_grade(1, findings)
    expect adjusted(1) == [] and adjusted(2) == []

    expect add_account("walt", "warehouse").delete("/piles/1/grade").status() == 204
    expect admin().delete("/movements/3").status() == 204
    expect adjusted(2) == ["cleaning: 20.00 to 0.00", "repair: 0.01 to 0.00"]
    listed = admin().get("/fires/1/adjustments").json_at("items")
    expect listed.starts_with(
      `[{"cost_id":1,"pile_id":1,"kind":"cleaning","before":10.00,"after":0.00,"changed_by":2,`
        + `"changed_at":"2027-03-01T09:`
    )
    expect adjusted(1).size == 1
    expect refusal(admin().get("/fires/3/adjustments")) == "404 no_such_fire"
  })
}

test "adjustments are listed oldest first, 100 at a time" {
  with_server(() => {
    return_passed_hose()
    for dollars in 1..=101 {
      enter_grade(1, `{"repair":{"quantity":1,"cost":` + "{3 * dollars}}}")
      expect admin().delete("/piles/1/grade").status() == 204
    }

    expect adjusted(1) == List.filled_by(100, at => "repair: {at + 1}.00 to 0.00")
    next = admin().get("/fires/1/adjustments").text_at("next")
    last = admin().get("/fires/1/adjustments?after={next}")
    expect last.int_at("items.size") == 1 and last.json_at("items.0.before") == "101.00"
  })
}
