// Takes back an entry that was made by mistake, as long as no later entry rests on it.
import error
import sql
import server/db { Tx }
import server/http
import server/verbs { Verbs }
import ./access { Officer, Storekeeper, User }
import ./adjustments
import ./grading
import ./piles

pub fn add_routes(edit router: http.Router<User>) {
  router.change("DELETE /movements/:id", withdraw_movement)
  router.change("DELETE /piles/:id/grade", withdraw_grade)
}

// The meter readings that came with the movement stay, so no pump gains life by this.
fn withdraw_movement(officer: Officer, edit tx: Tx, id: Int) {
  moved_on = tx.one<Int>(
    "select id from {access.lots()} where movement_id = {id} and held < quantity limit 1"
  )
  if moved_on is not none {
    fail error.conflict("Some of that gear has moved again.", code: "moved_again")
  }

  graded = tx.one<Int>(
    "select id from {access.piles()} where movement_id = {id} and graded_by is not null limit 1"
  )
  if graded is some(pile_id) {
    fail error.conflict("Pile {pile_id} has been graded.", code: "already_graded")
  }

  // An issue has no source, so a returned pump's lot doesn't show that it has gone out again.
  reissued = tx.one<Int>("""
    select lot.id from {access.lots()}
    where lot.movement_id = {id} and exists (
      select 1 from {access.lots()} later where later.pump_id = lot.pump_id and later.id > lot.id)
    limit 1
    """)
  if reissued is not none {
    fail error.conflict("One of those pumps has been issued again.", code: "moved_again")
  }

  // The lots go before their sources are refilled, or a pump would briefly be at two fires.
  removed =
    tx.execute_all<Removed>("delete from {officer.lots()} where movement_id = {id} returning *")
  for lot in removed {
    source_id = lot.source_id else continue
    tx.execute("update {officer.lots()} set held = held + {lot.quantity} where id = {source_id}")
  }

  tx.execute("delete from {officer.lines()} where movement_id = {id}")
  tx.execute("delete from {officer.piles()} where movement_id = {id}")
  tx.must_change("delete from {officer.movements()} where id = {id}")
  tx.log_after_commit("account {officer.account_id} withdrew movement {id}")
}

data Removed is sql.Row { source_id: Int?, quantity: Int }

// Each cost takes its charges with it, and the pile can then be graded again.
fn withdraw_grade(keeper: Storekeeper, edit tx: Tx, id: Int) {
  if piles.find(edit tx, id).graded_by is none { fail error.not_found() }
  for cost in grading.costs_of(edit tx, id) {
    subject = adjustments.Subject { cost_id: cost.id, pile_id: id, kind: cost.kind }
    changes = adjustments.changes(cost.charges, [])
    adjustments.record(edit tx, keeper.adjustments(), keeper.account_id, subject, changes)
  }

  tx.execute("delete from {keeper.costs()} where pile_id = {id}")
  tx.execute("update {keeper.piles()} set graded_by = null where id = {id}")
  tx.log_after_commit("account {keeper.account_id} withdrew the grade of pile {id}")
}
