// The server starts on books that an older build saved. labels.tests has one such scene too.
import keys
import sql
import server/scenarios
import server/test_db
import ./scene {
  adjusted, admin, amend, enter, enter_grade, gear_return, handover, hose, issue, pump, refusal,
  test_keys, traced, with_old_books,
}

with scenarios
with Keys, keys.KeyChecks = test_keys()

// Alder is issued 30 and 10 lengths on February 1, and Birch 40 on the 9th. Birch returns its 40 on
// the 11th, in lines of 15 and 25, and pays for their cleaning. Last comes a handover of Alder's 40
// on the 3rd, which rearranged nothing.
const late_handover: Sql = """
  do $$ begin
  insert into fire (code, name) values ('A', 'Alder'), ('B', 'Birch');
  insert into item (name, kind) values ('Hose', 'hose'), ('Wide', 'hose');
  insert into movement (kind, moved_on, recorded_by) values ('issue', '2027-02-01', 1),
    ('issue', '2027-02-09', 1), ('return', '2027-02-11', 1), ('handover', '2027-02-03', 1);
  insert into pile (movement_id, item_id, quantity, graded_by) values (3, 1, 40, 1);
  insert into lot (movement_id, source_id, fire_id, pile_id, item_id, arrived_on, quantity, held)
  values (1, null, 1, null, 1, '2027-02-01', 30, 0), (1, null, 1, null, 1, '2027-02-01', 10, 0),
    (2, null, 2, null, 1, '2027-02-09', 40, 0),
    (3, 3, null, 1, 1, '2027-02-11', 15, 15), (3, 3, null, 1, 1, '2027-02-11', 25, 25),
    (4, 1, 2, null, 1, '2027-02-03', 30, 30), (4, 2, 2, null, 1, '2027-02-03', 10, 10);
  insert into cost (pile_id, kind, quantity, amount) values (1, 'cleaning', 40, 200);
  insert into charge values (1, 2, 200);
  end $$
  """

test "upgrading recovers each movement's lines, and changes no charge" {
  with_old_books(:before_amendments, [late_handover], () => {
    expect test_db.rows("select quantity from line order by movement_id, number")
      == [["30"], ["10"], ["40"], ["15"], ["25"], ["40"]]
    expect admin().get("/movements/3").json_at("lines")
      == `[{"item_id":1,"quantity":40,"from_fire_id":2,"pile_id":1}]`
    expect admin().get("/fires/2/statement").json_at("total") == "200.00"
    expect adjusted(1) == [] and adjusted(2) == []
  })
}

test "the first change after the upgrade puts the older entries in order, whatever it is" {
  with_old_books(:before_amendments, [late_handover], () => {
    expect test_db.rows("select fire_id, item_id, since from disorder")
      == [["2", "1", "2027-02-11"]]
    expect handover(1, 2, "2027-02-20", hose(2, 1)).send().status() == 409 and adjusted(2) == []

    changed = if each(false, true) {
      amend([], [issue(2, "2027-02-09", hose(1, 40)).replacing(2)])
    } else {
      issue(1, "2027-02-20", hose(2, 1)).send()
    }

    expect changed.status() == 201
    expect traced(1) == ["15: 1 for 2, 2 for 8", "15: 1 for 2, 2 for 8", "10: 1 for 2, 2 for 8"]
    expect adjusted(1) == ["cleaning: 0.00 to 40.00"]
    expect adjusted(2) == ["cleaning: 200.00 to 160.00"]
    expect test_db.rows("select fire_id from disorder").is_empty()
  })
}

test "a grade that only fits the older order has to be withdrawn before the first change" {
  // Birch returned the 40 that it got from Cedar on the 9th. Its own 40 of the 3rd were typed last.
  from_cedar: Sql = """
    do $$ begin
    insert into fire (code, name) values ('A', 'Alder'), ('B', 'Birch'), ('C', 'Cedar');
    insert into item (name, kind) values ('Hose', 'hose'), ('Wide', 'hose');
    insert into movement (kind, moved_on, recorded_by) values ('issue', '2027-02-01', 1),
      ('handover', '2027-02-09', 1), ('return', '2027-02-11', 1), ('issue', '2027-02-03', 1);
    insert into pile (movement_id, item_id, quantity) values (3, 1, 40);
    insert into lot (movement_id, source_id, fire_id, pile_id, item_id, arrived_on, quantity, held)
    values (1, null, 3, null, 1, '2027-02-01', 40, 0), (2, 1, 2, null, 1, '2027-02-09', 40, 0),
      (3, 2, null, 1, 1, '2027-02-11', 40, 40), (4, null, 2, null, 1, '2027-02-03', 40, 40);
    end $$
    """
  with_old_books(:before_amendments, [from_cedar], () => {
    at_cedar = `{"loss":{"quantity":1,"cost":9,"at_fire_id":3}}`
    enter_grade(1, at_cedar)
    refused = issue(1, "2027-02-20", hose(2, 1)).send()
    expect refusal(refused) == "409 not_at_fire" and refused.contains("Pile 1's loss")
    expect admin().delete("/piles/1/grade").status() == 204
    enter([issue(1, "2027-02-20", hose(2, 1))])
  })
}

test "a reading from before the upgrade stays when its movement goes, but a later one doesn't" {
  handed_over_at_400: Sql = """
    do $$ begin
    insert into fire (code, name, status) values ('A', 'Alder', 'winding_down'), ('B', 'Birch', 'active');
    insert into item (name, kind) values ('Mark 3', 'pump');
    insert into pump (item_id, serial, service_interval, meter_hours, read_on, read_at, service_due_at)
    values (1, 'P-1', 100, 400, '2027-02-03', '2027-02-03T09:30:00Z', 100);
    insert into movement (kind, moved_on, recorded_by)
    values ('issue', '2027-02-01', 1), ('handover', '2027-02-03', 1);
    insert into line (movement_id, number, moved_on, item_id, pump_id, quantity, from_fire_id, to_fire_id)
    values (1, 0, '2027-02-01', 1, 1, 1, null, 1), (2, 0, '2027-02-03', 1, 1, 1, 1, 2);
    insert into lot (movement_id, source_id, fire_id, item_id, pump_id, arrived_on, quantity, held)
    values (1, null, 1, 1, 1, '2027-02-01', 1, 0), (2, 1, 2, 1, 1, '2027-02-03', 1, 1);
    end $$
    """
  with_old_books(:before_kept_readings, [handed_over_at_400], () => {
    before = admin().get("/pumps/1")
    expect before.int_at("meter_hours") == 400
    enter([gear_return(2, "2027-02-09", pump(1, 450))])
    for id in [3, 2] {
      expect admin().delete("/movements/{id}").status() == 204
      expect admin().get("/pumps/1").body == before.body
    }

    expect admin().get("/proposals").int_at("unplaced_pumps.0.sure_hours_left") == -300 - 26 * 24
  })
}
