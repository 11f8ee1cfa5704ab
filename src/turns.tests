import keys
import tasks
import server/scenarios
import server/test_db
import ./scene {
  add_account, admin, alder, birch, enter, enter_grade, gear_at, gear_return, handover, hose_at,
  issue, lengths, owed, test_keys, with_empty_books,
}

with scenarios
with Keys, keys.KeyChecks = test_keys()

// Birch returns 40 lengths on July 11, and pays for their cleaning.
fn return_and_clean() {
  enter([issue(birch, "2026-07-09", lengths(40)), gear_return(birch, "2026-07-11", lengths(40))])
  enter_grade(1, `{"cleaning":{"quantity":40,"cost":200.00}}`)
}

// Another copy of the server has the turn for that long. Returns the status of each call, which is
// made a second later, and whether that had to wait.
fn while_taken(time: Duration, count: Size, call: concurrent fn(Int) -> Int) -> List<(Int, Bool)> {
  tasks
    .map_index(count + 1, at => {
      if at == count {
        with db.Pool = db.new_pool(), db.Db = test_db.of_scene() {
          var nothing = ()
          db.long_snapshot(edit nothing, (tx, _) => {
            take_if_free(edit tx)
            scenarios.wait(time)
          })
        }

        return none
      }

      scenarios.wait(1s)
      began = Clock.now()
      status = call(at)
      some((status, Clock.now() - began > 1s))
    })
    .filter_map(answer => answer)
}

test "only a change that plays later movements again waits for its turn" {
  with_empty_books(() => {
    return_and_clean()
    papers = [
      issue(birch, "2026-07-02", lengths(5)),
      issue(birch, "2026-07-11", lengths(5)),
      issue(alder, "2026-07-02", lengths(5)),  // It's late, but nothing has left Alder since.
    ]
    expect while_taken(45s, 3, at => papers[at].send().status())
      == [(201, true), (201, false), (201, false)]
    expect hose_at(birch) == 10 and hose_at(alder) == 5
  })
}

test "more officers than there are connections can wait, and a repeat among them is saved once" {
  with_empty_books(() => {
    return_and_clean()
    enter([issue(alder, "2026-07-01", lengths(20))])
    body = handover(alder, birch, "2026-07-03", lengths(1)).body()
    answers = while_taken(5s, 41, at => {
      if at < 40 {
        return admin().with_header("idempotency-key", "{at / 2}").post("/handovers", body).status()
      }

      scenarios.wait(1s)
      admin().get("/totals").status()
    })

    expect answers.map(answer => answer.0) == List.filled(40, 201) + [200]
    expect gear_at(alder) == "[]" and owed() == ["33.33", "166.67", "0.00"]
  })
}

test "a change whose turn doesn't come in two minutes gets 503, and isn't saved" {
  with_empty_books(() => {
    return_and_clean()
    (patient, body) = (admin().with_timeout(5m), issue(birch, "2026-07-02", lengths(5)).body())
    expect while_taken(3m, 2, _ => patient.post("/issues", body).status())
      == [(503, true), (503, true)]
    expect gear_at(birch) == "[]"
  })
}

test "the wrong role is refused before a body that's too large" {
  with_empty_books(() => {
    large = " ".repeat(70_000)
    expect add_account("walt", "warehouse").post("/issues", large).status() == 403
    expect admin().post("/issues", large).status() == 413
  })
}
