import keys
import server/scenarios
import ./scene { add_account, refusal, test_keys, with_server }

with scenarios
with Keys, keys.KeyChecks = test_keys()

test "warehouse staff keep the catalog" {
  with_server(() => {
    (olga, walt) = (add_account("olga", "supply_officer"), add_account("walt", "warehouse"))
    hose = `{"name":"Hose, 1 inch","kind":"hose"}`
    expect olga.post("/items", hose).status() == 403
    expect walt.post("/items", hose).status() == 201
    expect refusal(walt.post("/items", hose)) == "409 name_taken"
    expect olga.get("/items").json_at("items") == `[{"id":1,"name":"Hose, 1 inch","kind":"hose"}]`
  })
}
