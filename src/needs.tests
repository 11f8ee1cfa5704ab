import keys
import server/scenarios
import ./scene { add_fire, add_item, admin, ask_for, refusal, test_keys, with_server }

with scenarios
with Keys, keys.KeyChecks = test_keys()

test "a need is set, replaced and dropped" {
  with_server(() => {
    (alder, item, model) = (add_fire("Alder"), add_item("Hose", "hose"), add_item("Mark 3", "pump"))
    expect refusal(ask_for(alder, model, `{"quantity":2}`)) == "400 wrong_kind"
    expect refusal(ask_for(alder, item, `{"quantity":2,"pump_hours":9}`)) == "400 wrong_kind"

    expect admin().delete("/fires/{alder}/needs/{item}").status() == 404
    expect ask_for(alder, item, `{"quantity":40}`).status() == 200
    expect ask_for(alder, model, `{"quantity":2,"pump_hours":9}`).status() == 200
    expect ask_for(alder, model, `{"quantity":3,"pump_hours":50}`).status() == 200
    expect admin().delete("/fires/{alder}/needs/{item}").status() == 204
    expect admin().get("/fires/{alder}/needs").body
      == `[{"item_id":2,"quantity":3,"pump_hours":50}]`
  })
}
