// Takes back an entry that was made by mistake, as long as later entries can do without it.
import error
import server/db { Tx }
import server/http
import server/verbs { Verbs }
import ./access { Officer, Storekeeper, User }
import ./adjustments
import ./grading
import ./ledger
import ./movements
import ./piles
import ./replay { Move, Shortfall }
import ./sharing { Charge }

pub fn add_routes(edit router: http.Router<User>) {
  router.change("DELETE /movements/:id", withdraw_movement)
  router.change("DELETE /piles/:id/grade", withdraw_grade)
}

// The meter readings that came with the movement stay, so no pump gains life by this.
fn withdraw_movement(officer: Officer, edit tx: Tx, id: Int) {
  graded = tx.one<Int>(
    "select id from {access.piles()} where movement_id = {id} and graded_by is not null limit 1"
  )
  if graded is some(pile_id) {
    fail error.conflict("Pile {pile_id} has been graded.", code: "already_graded")
  }

  removed =
    tx.execute_all<Move>("delete from {officer.lines()} where movement_id = {id} returning *")
  ledger.rearrange(officer, edit tx, removed, []) catch Shortfall(short) {
    fail error.conflict(movements.what_is_lacking(short.move), code: "moved_again")
  }

  tx.execute("delete from {officer.piles()} where movement_id = {id}")
  tx.must_change("delete from {officer.movements()} where id = {id}")
  tx.log_after_commit("account {officer.account_id} withdrew movement {id}")
}

// Each cost takes its charges with it, and the pile can then be graded again.
fn withdraw_grade(keeper: Storekeeper, edit tx: Tx, id: Int) {
  if piles.find(edit tx, id).graded_by is none { fail error.not_found() }
  divisions = grading.costs_of(edit tx, [id]).map(cost => (cost, List<Charge>()))
  adjustments.record(edit tx, keeper.adjustments(), keeper.account_id, divisions)
  tx.execute("delete from {keeper.costs()} where pile_id = {id}")
  tx.execute("update {keeper.piles()} set graded_by = null where id = {id}")
  tx.log_after_commit("account {keeper.account_id} withdrew the grade of pile {id}")
}
