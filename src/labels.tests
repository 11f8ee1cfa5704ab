// Serials, fires' codes and items' names are all compared in one way.
import json
import keys
import tasks
import server/scenarios { Reply }
import ./scene {
  add_item, admin, issue, pump, refusal, set_status, test_keys, with_old_books, with_server,
}

with scenarios
with Keys, keys.KeyChecks = test_keys()

table Field | route: Str | taken: Str {
  serial    | "/pumps"   | "409 serial_taken"
  code      | "/fires"   | "409 code_taken"
  name      | "/items"   | "409 name_taken"
}

fn Field.add(self, label: Str, model: Int = 1) -> Reply {
  others = match self {
    :serial =>
      json.object().put("item_id", model).put("service_interval", 100).put("meter_hours", 0)
    :code => json.object().put("name", "Alder")
    :name => json.object().put("kind", "hose")
  }

  admin().post(@route, others.put(@name, label).finish())
}

test "a pump, a fire or an item can't be added again in another spelling" {
  with_server(() => {
    (_, mini) = (add_item("Mark 3", "pump"), add_item("Mini", "pump"))
    expect Field.serial.add("P-1").status() == 201
    expect refusal(Field.serial.add("p-1 ")) == "409 serial_taken"
    expect Field.serial.add("P1").status() == 201
    other = Field.serial.add("p-1 ", mini).int_at("id")
    expect admin().get("/pumps/{other}").text_at("serial") == "p-1 "

    expect Field.code.add("OR-26-001").status() == 201
    expect refusal(Field.code.add(" or-26-001")) == "409 code_taken"
    expect refusal(Field.name.add("MARK 3")) == "409 name_taken"
  })
}

test "only the case of A to Z and the blanks at either end are ignored" {
  with_server(() => {
    _ = add_item("Mark 3", "pump")
    for field in Field.all {
      expect field.add("\tAz é\n").text_at(field.name) == "\tAz é\n"
      for twin in ["Az é", "aZ é", " \t\r\naz é \t\r\n"] {
        expect refusal(field.add(twin)) == field.taken
      }

      for other in ["Az É", "Azé", "Az  é", "Az\té", "Az é\u{a0}", "Az é\u{c}", "tAz én"] {
        expect field.add(other).text_at(field.name) == other
      }
    }
  })
}

test "a label can't be just blanks" {
  with_server(() => {
    _ = add_item("Mark 3", "pump")
    for field in Field.all {
      for blank in ["", " ", "\t", "\r\n", " \n\t "] { expect field.add(blank).status() == 400 }
    }
  })
}

test "of the twins that are sent at once, just one is added" {
  with_server(() => {
    _ = add_item("Mark 3", "pump")
    twins = ["P-1", "p-1", "P-1 ", " p-1"]
    for field in Field.all {
      statuses = tasks.map_index(twins.size, at => field.add(twins[at]).status())
      expect statuses.sorted() == [201, 409, 409, 409]
    }
  })
}

test "twins and blanks that were already saved still work, and can't get another twin" {
  with_old_books(
    :before_distinct_labels,
    [
      "insert into fire (code, name) values ('P-1', 'Alder'), ('p-1 ', 'Birch'), (' ', 'Cedar')",
      "insert into item (name, kind) values ('P-1', 'pump'), ('p-1 ', 'pump'), (' ', 'pump')",
      """
        insert into pump (item_id, serial, service_interval, meter_hours, read_on, service_due_at)
        select item_id, serial, 100, 0, '2027-02-01', 100
        from (values (1, 'P-1'), (1, 'p-1 '), (1, ' '), (1, '  '), (2, 'p-1')) old (item_id, serial)
        """,
    ],
    () => {
      for id in 1..=5 {
        expect issue(1 + id % 3, "2027-02-02", pump(id, 7)).send().status() == 201
      }

      for field in Field.all {
        expect admin().get(field.route).text_at("items.1.{field.name}") == "p-1 "
        expect admin().get(field.route).text_at("items.2.{field.name}") == " "
        for twin in [" P-1", "p-1 "] { expect refusal(field.add(twin)) == field.taken }
      }

      expect refusal(Field.serial.add("P-1", 2)) == "409 serial_taken"
      expect set_status(2, "winding_down").text_at("code") == "p-1 "
    },
  )
}
