import keys
import server/scenarios
import ./scene { add_account, refusal, test_keys, with_server }

with scenarios
with Keys, keys.KeyChecks = test_keys()

test "a supply officer adds a fire, under a code of its own" {
  with_server(() => {
    (olga, walt) = (add_account("olga", "supply_officer"), add_account("walt", "warehouse"))
    cedar = `{"code":"OR-27-001","name":"Cedar"}`
    expect walt.post("/fires", cedar).status() == 403
    expect olga.post("/fires", cedar).text_at("status") == "active"
    expect refusal(olga.post("/fires", cedar)) == "409 code_taken"
    expect olga.post("/fires", `{"code":"CA-27-001","name":"Cedar"}`).status() == 201
    expect walt.get("/fires").int_at("items.size") == 2
  })
}

test "a fire winds down, and can flare up again" {
  with_server(() => {
    id = scene.add_fire("Alder")
    expect scene.set_status(id, "winding_down").text_at("status") == "winding_down"
    expect scene.set_status(id, "active").text_at("status") == "active"
    expect scene.set_status(id + 1, "active").status() == 404
  })
}
