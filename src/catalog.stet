// The kinds of gear that the warehouse stocks: each size of hose, and each model of pump.
import error
import json { Json }
import sql { Row }
import server/db { Page, Tx }
import server/http { Created, SignedIn }
import server/row_ids { Id }
import server/verbs { Verbs }
import ./access { Items, Storekeeper, User }
import ./values { Label, Paging }

pub fn add_routes(edit router: http.Router<User>) {
  router.change("POST /items", add_item)
  router.read("GET /items", list_items)
}

// Hose is counted in lengths, which can't be told apart. Each pump is followed by itself.
pub type Kind = hose | pump
pub Kind is Json
pub Kind is Row

data Item is Json, Row { id: Id<Items>, name: Text, kind: Kind }
data NewItem is Json { name: Label, kind: Kind }

fn add_item(keeper: Storekeeper, edit tx: Tx, new: NewItem) -> Created<Item> {
  added = tx.execute_one<Item>("""
    insert into {keeper.items()} (name, kind) values ({new.name}, {new.kind})
    on conflict do nothing returning *
    """)
  Created(added else fail error.conflict("Another item has that name.", code: "name_taken"))
}

fn list_items(_: SignedIn<User>, paging: Paging) -> Page<Item> {
  db.page<Item>(access.items(), "id", paging.page())
}

pub fn kind_of(edit tx: Tx, item_id: Int) -> Kind {
  tx.one<Kind>("select kind from {access.items()} where id = {item_id}")
    else fail error.new(404, "There's no item {item_id}.", code: "no_such_item")
}

pub fn check_kind(edit tx: Tx, item_id: Int, expected: Kind) {
  if kind_of(edit tx, item_id) != expected {
    fail error.bad_request("Item {item_id} isn't a {expected}.", code: "wrong_kind")
  }
}
