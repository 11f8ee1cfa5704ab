// Who may call what. Each module's own scenes are beside it.
import server/scenarios { anonymous }
import ./scene { add_account, admin, test_keys, with_server }

with scenarios
with Keys, KeyChecks = test_keys()

test "only an admin hands out tokens, and a new token ends the last one" {
  with_server(() => {
    olga = add_account("olga", "supply_officer")
    expect anonymous().post("/accounts/2/token", "").status() == 401
    expect olga.post("/accounts/2/token", "").status() == 403
    expect admin().post("/accounts/2/token", "").status() == 201
    expect olga.post("/accounts/2/token", "").status() == 401
  })
}
