// Takes back a movement or a grade that was entered by mistake, if later entries can do without it.
import error
import server/db { Tx }
import server/http
import server/verbs { Verbs }
import ./access { Officer, Storekeeper, User }
import ./adjustments
import ./grading
import ./movements
import ./piles
import ./replay { Shortfall }
import ./sharing { Charge }
import ./turns

pub fn add_routes(edit router: http.Router<User>) {
  turns.change(edit router, "DELETE /movements/:id", withdraw_movement)
  router.change("DELETE /piles/:id/grade", withdraw_grade)
}

fn withdraw_movement(officer: Officer, edit tx: Tx, id: Int) {
  _ = movements.find(edit tx, id)
  _ = movements.apply(officer, edit tx, [id], []) catch Shortfall(short) {
    fail error.conflict(movements.what_is_lacking(short.move), code: "moved_again")
  }
}

// Each cost takes its charges with it, and the pile can then be graded again.
fn withdraw_grade(keeper: Storekeeper, edit tx: Tx, id: Int) {
  if piles.find(edit tx, id).graded_by is none { fail error.not_found() }
  divisions = grading.costs_of(edit tx, [id]).map(cost => (cost, List<Charge>()))
  adjustments.record(edit tx, keeper.adjustments(), keeper.account_id, divisions)
  tx.execute("delete from {keeper.costs()} where pile_id = {id}")
  tx.execute("update {keeper.piles()} set graded_by = null where id = {id}")
  tx.log_after_commit("account {keeper.account_id} withdrew the grade of pile {id}")
}
