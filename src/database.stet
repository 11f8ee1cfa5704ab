// The steps that made the database, in the order that they ran. To see what they add up to today,
// read DATABASE.md. `stet test` checks every statement in the program against them.
import server/db
import server/db_rules
import server/idempotency_sql

// Steps that have run use this, so it can't be edited.
const charged_fires_held_gear: Literal = """
  not exists (
    with recursive leg as (
      select lot.id as chain_id, lot.quantity, lot.source_id, lot.fire_id
      from lot where lot.pile_id = new.pile_id
      union all
      select leg.chain_id, leg.quantity, lot.source_id, lot.fire_id
      from leg join lot on lot.id = leg.source_id),
    holder as (
      select stay.fire_id,
        sum(div(new.amount * 100 * stay.quantity + new.quantity - 1, new.quantity)) as cents
      from (select distinct leg.chain_id, leg.quantity, leg.fire_id from leg) stay
      group by stay.fire_id)
    select 1 from charge left join holder on holder.fire_id = charge.fire_id
    where charge.cost_id = new.id
      and (holder.fire_id is null
        or (new.kind = 'loss' and charge.amount * 100 > holder.cents)))
  """

pub type Migrations {}

// At startup the server runs any of these that it hasn't run before. To change a table, add a step
// at the end, and never edit one that has run. For a rule that spans rows, such as a total, add a
// step from server/db_rules (`stet doc SQL-RULES.checked`). Then bring DATABASE.md up to date.
pub Migrations is db.Schema {
  steps = [
    // Another app has another id, so neither starts on the other's database. Only change it if you
    // copy this project to begin a new app.
    db.app_id("aa450d463f6c9237"),
    idempotency_sql.create_table,
    db.step(
      "create_account",
      """
        create table account (
          id bigserial primary key,
          name text not null,
          role text not null,
          token_hash bytea unique);
        insert into account (name, role) values ('admin', 'admin')
        """,
    ),
    db.step(
      "create_fire",
      """
        create table fire (
          id bigserial primary key,
          code text not null unique,
          name text not null,
          status text not null default 'active' check (status in ('active', 'winding_down')))
        """,
    ),
    db.step(
      "create_item",
      """
        create table item (
          id bigserial primary key,
          name text not null unique,
          kind text not null check (kind in ('hose', 'pump')))
        """,
    ),
    db.step(
      "create_pump",
      """
        create table pump (
          id bigserial primary key,
          item_id bigint not null references item,
          serial text not null,
          service_interval bigint not null check (service_interval > 0),
          meter_hours bigint not null check (meter_hours >= 0),
          read_on date not null,
          service_due_at bigint not null,
          unique (item_id, serial))
        """,
    ),
    db.step(
      "create_movement",
      """
        create table movement (
          id bigserial primary key,
          kind text not null check (kind in ('issue', 'handover', 'return')),
          moved_on date not null,
          recorded_by bigint not null references account)
        """,
    ),
    // A lot is gear that reached a place together. Its source is the lot that it was taken from, or
    // null for an issue, so following the sources gives its chain of fires.
    db.step(
      "create_lot",
      """
        create table lot (
          id bigserial primary key,
          movement_id bigint not null references movement,
          source_id bigint references lot,
          fire_id bigint not null references fire,
          item_id bigint not null references item,
          pump_id bigint references pump,
          arrived_on date not null,
          quantity bigint not null check (quantity > 0),
          held bigint not null check (held between 0 and quantity),
          check (pump_id is null or quantity = 1));
        create index lot_by_movement on lot (movement_id);
        create index lot_by_source on lot (source_id);
        create index lot_by_pump on lot (pump_id, id) where pump_id is not null;
        create index lot_at_fire on lot (fire_id, item_id) where held > 0;
        create unique index pump_at_one_fire on lot (pump_id)
          where pump_id is not null and fire_id is not null and held > 0
        """,
    ),
    db_rules.always(
      "gear_is_conserved",
      "lot",
      """
        quantity = held
          + (select coalesce(sum(onward.quantity), 0) from lot onward where onward.source_id = lot.id)
        """,
    ),
    // A lot that has been returned is in a pile, and not at a fire.
    db.step(
      "create_pile",
      """
        create table pile (
          id bigserial primary key,
          movement_id bigint not null references movement,
          item_id bigint not null references item,
          pump_id bigint references pump,
          quantity bigint not null check (quantity > 0));
        create index pile_by_movement on pile (movement_id);
        alter table lot
          alter fire_id drop not null,
          add pile_id bigint references pile,
          add constraint lot_has_one_place check ((fire_id is null) <> (pile_id is null));
        create index lot_by_pile on lot (pile_id) where pile_id is not null
        """,
    ),
    db.step(
      "create_cost",
      """
        alter table pile add graded_by bigint references account;
        create index pile_to_grade on pile (id) where graded_by is null;
        create table cost (
          id bigserial primary key,
          pile_id bigint not null references pile,
          kind text not null check (kind in ('cleaning', 'repair', 'loss')),
          quantity bigint not null check (quantity > 0),
          amount numeric(12, 2) not null check (amount >= 0),
          unique (pile_id, kind));
        create table charge (
          cost_id bigint not null references cost on delete cascade,
          fire_id bigint not null references fire,
          amount numeric(12, 2) not null check (amount >= 0),
          primary key (cost_id, fire_id));
        create index charge_by_fire on charge (fire_id, cost_id)
        """,
    ),
    db_rules.always(
      "charges_equal_cost",
      "cost",
      "amount = (select coalesce(sum(charge.amount), 0) from charge where cost_id = cost.id)",
    ),
    db.step(
      "create_need",
      """
        create table need (
          fire_id bigint not null references fire,
          item_id bigint not null references item,
          quantity bigint not null check (quantity > 0),
          pump_hours bigint check (pump_hours > 0),
          primary key (fire_id, item_id))
        """,
    ),
    db.step(
      "limit_pump_life",
      """
        alter table pump add constraint life_is_within_interval
          check (service_due_at <= meter_hours + service_interval)
        """,
    ),
    // A pile's chains are read from the lots, so these keep each link true, and then keep it as it
    // is.
    db_rules.on_insert(
      "lot_follows_source",
      "lot",
      """
        new.source_id is null or exists (
          select 1 from lot source
          where source.id = new.source_id and source.id < new.id and source.fire_id is not null
            and source.item_id = new.item_id and source.pump_id is not distinct from new.pump_id
            and source.arrived_on <= new.arrived_on)
        """,
    ),
    db_rules.on_update(
      "only_held_changes",
      "lot",
      """
        (new.id, new.movement_id, new.source_id, new.fire_id, new.pile_id,
            new.item_id, new.pump_id, new.arrived_on, new.quantity)
          is not distinct from (old.id, old.movement_id, old.source_id, old.fire_id, old.pile_id,
            old.item_id, old.pump_id, old.arrived_on, old.quantity)
        """,
    ),
    db_rules.always(
      "pile_equals_its_lots",
      "pile",
      """
        quantity = (select sum(lot.held) from lot where lot.pile_id = pile.id)
          and not exists (
            select 1 from lot
            where lot.pile_id = pile.id
              and (lot.movement_id, lot.item_id, lot.pump_id)
                is distinct from (pile.movement_id, pile.item_id, pile.pump_id))
        """,
    ),
    // This traces the pile by itself, so that it would catch a slip in `piles.chains_of`. It's on
    // the cost and not on each charge, so that a large pile is only traced once for each cost.
    db_rules.on_insert("charged_fires_held_gear", "cost", charged_fires_held_gear),
    // These four are replaced below, now that a cost can be divided again.
    db_rules.on_update("cost_is_final", "cost", "false"),
    db_rules.on_update(
      "charge_is_final",
      "charge",
      "(new.cost_id, new.fire_id, new.amount) = (old.cost_id, old.fire_id, old.amount)",
    ),
    db_rules.on_delete(
      "charge_goes_with_cost",
      "charge",
      "not exists (select 1 from cost where cost.id = old.cost_id)",
    ),
    db_rules.on_delete(
      "charged_lot_stays",
      "lot",
      "old.pile_id is null or not exists (select 1 from cost where cost.pile_id = old.pile_id)",
    ),
    // Account 1 signs in by ADMIN_TOKEN alone, so changing that shuts out all who could act as it.
    db.step(
      "first_admin_has_no_stored_token",
      """
        update account set token_hash = null where id = 1;
        alter table account add constraint first_admin_has_no_stored_token
          check (id <> 1 or token_hash is null)
        """,
    ),
    db.step("remember_pump_corrections", "alter table pump add corrected_on date"),
    db_rules.on_insert(
      "lost_pump_was_not_reissued",
      "cost",
      """
        new.kind <> 'loss' or not exists (
          select 1 from pile
            join lot later on later.pump_id = pile.pump_id
            join lot returned on returned.pile_id = pile.id
          where pile.id = new.pile_id and later.id > returned.id)
        """,
    ),
    // Labels are compared without the case of A to Z, or the blanks at their ends. Of any twins
    // that were already saved, the first stands for them all.
    db.step(
      "fire_code_is_distinct",
      """
        alter table fire add is_twin boolean not null default false;
        update fire set is_twin = true where id in (
          select unnest((array_agg(id order by id))[2:]) from fire
          group by lower(btrim(code, E' \\t\\r\\n') collate "C"));
        create unique index fire_code_is_distinct
          on fire (lower(btrim(code, E' \\t\\r\\n') collate "C")) where not is_twin
        """,
    ),
    db.step(
      "item_name_is_distinct",
      """
        alter table item add is_twin boolean not null default false;
        update item set is_twin = true where id in (
          select unnest((array_agg(id order by id))[2:]) from item
          group by lower(btrim(name, E' \\t\\r\\n') collate "C"));
        create unique index item_name_is_distinct
          on item (lower(btrim(name, E' \\t\\r\\n') collate "C")) where not is_twin
        """,
    ),
    db.step(
      "pump_serial_is_distinct",
      """
        alter table pump add is_twin boolean not null default false;
        update pump set is_twin = true where id in (
          select unnest((array_agg(id order by id))[2:]) from pump
          group by item_id, lower(btrim(serial, E' \\t\\r\\n') collate "C"));
        create unique index pump_serial_is_distinct
          on pump (item_id, lower(btrim(serial, E' \\t\\r\\n') collate "C")) where not is_twin
        """,
    ),
    db.step("add_pump_read_at", "alter table pump add read_at timestamptz"),
    // An adjustment outlasts its cost and its pile, so it has no foreign key to them.
    db.step(
      "create_adjustment",
      """
        create table adjustment (
          id bigserial primary key,
          fire_id bigint not null references fire,
          cost_id bigint not null,
          pile_id bigint not null,
          kind text not null check (kind in ('cleaning', 'repair', 'loss')),
          before numeric(12, 2) not null,
          after numeric(12, 2) not null check (after <> before),
          changed_by bigint not null references account,
          changed_at timestamptz not null);
        create index adjustment_by_fire on adjustment (fire_id, id);
        create index adjustment_by_charge on adjustment (cost_id, fire_id, id)
        """,
    ),
    db_rules.on_update("adjustment_is_final", "adjustment", "false"),
    db_rules.on_delete("adjustment_stays", "adjustment", "false"),
    db_rules.on_delete(
      "removed_charge_is_shown",
      "charge",
      """
        old.amount = 0 or (old.amount, 0) = (
          select before, after from adjustment
          where cost_id = old.cost_id and fire_id = old.fire_id order by id desc limit 1)
        """,
    ),
    // A movement's lines are what its paper says, and its lots are worked out from those. The lots
    // that were already saved give their lines back, except that two lines in a row of the same
    // hose become one if the first just emptied a lot.
    db.step(
      "create_line",
      """
        create table line (
          movement_id bigint not null references movement,
          number bigint not null,
          moved_on date not null,
          item_id bigint not null references item,
          pump_id bigint references pump,
          quantity bigint not null check (quantity > 0),
          from_fire_id bigint references fire,
          to_fire_id bigint references fire,
          pile_id bigint references pile,
          primary key (movement_id, item_id, number),
          check ((to_fire_id is null) <> (pile_id is null)));
        with marked as (
          select lot.*, source.fire_id as from_fire_id,
            (lot.item_id, lot.pump_id, source.fire_id) is distinct from
                (lag(lot.item_id) over run, lag(lot.pump_id) over run, lag(source.fire_id) over run)
              or lot.source_id is not distinct from lag(lot.source_id) over run as begins_line
          from lot left join lot source on source.id = lot.source_id
          window run as (partition by lot.movement_id order by lot.id)),
        numbered as (
          select *, count(*) filter (where begins_line)
            over (partition by movement_id order by id) - 1 as number
          from marked)
        insert into line
        select movement_id, number, arrived_on, item_id, pump_id, sum(quantity),
          from_fire_id, fire_id, pile_id
        from numbered
        group by movement_id, number, arrived_on, item_id, pump_id, from_fire_id, fire_id, pile_id;
        create index line_by_pile on line (pile_id) where pile_id is not null;
        create index line_by_pump on line (pump_id, moved_on, movement_id) where pump_id is not null;
        create index hose_line_by_sender on line (from_fire_id, item_id, moved_on, movement_id)
          where pump_id is null and from_fire_id is not null
        """,
    ).block_rollback(),
    // A cost that's divided again notes its pile's newest lot and its own newest adjustment. So its
    // chains and charges can't change without an update that has the pile traced once more.
    db.step(
      "note_cost_divisions",
      "alter table cost add last_lot_id bigint, add last_adjustment_id bigint",
    ),
    db_rules.on_update("recharged_fires_held_gear", "cost", charged_fires_held_gear),
    db_rules.on_update(
      "cost_keeps_its_finding",
      "cost",
      """
        (new.id, new.pile_id, new.kind, new.quantity, new.amount)
          = (old.id, old.pile_id, old.kind, old.quantity, old.amount)
        """,
    ),
    db_rules.on_delete(
      "new_chains_are_charged",
      "lot",
      """
        old.pile_id is null or not exists (
          select 1 from cost where pile_id = old.pile_id and coalesce(last_lot_id, 0) <= old.id)
        """,
    ),
    db_rules.on_insert(
      "adjusted_cost_is_traced",
      "adjustment",
      """
        not exists (
          select 1 from cost where id = new.cost_id and coalesce(last_adjustment_id, 0) < new.id)
        """,
    ),
    db_rules.on_update(
      "changed_charge_is_shown",
      "charge",
      """
        (new.cost_id, new.fire_id) = (old.cost_id, old.fire_id)
          and (new.amount = old.amount or (old.amount, new.amount) = (
            select before, after from adjustment
            where cost_id = new.cost_id and fire_id = new.fire_id order by id desc limit 1))
        """,
    ),
    db_rules.on_insert(
      "added_charge_is_shown",
      "charge",
      """
        new.amount = 0 or (select last_adjustment_id from cost where id = new.cost_id) is null
          or (0, new.amount) = (
            select before, after from adjustment
            where cost_id = new.cost_id and fire_id = new.fire_id order by id desc limit 1)
        """,
    ),
    db_rules.drop("cost_is_final"),
    db_rules.drop("charge_is_final"),
    db_rules.drop("charge_goes_with_cost"),
    db_rules.drop("charged_lot_stays"),
    db_rules.on_insert(
      "lost_pump_stays_in",
      "lot",
      """
        new.pump_id is null or new.source_id is not null or not exists (
          select 1 from cost
          where kind = 'loss' and pile_id = (
            select pile_id from lot
            where pump_id = new.pump_id and id < new.id order by id desc limit 1))
        """,
    ),
    db_rules.on_update(
      "graded_pile_keeps_its_quantity",
      "pile",
      "old.graded_by is null or new.quantity = old.quantity",
    ),
    db_rules.on_delete("graded_pile_stays", "pile", "old.graded_by is null"),
    // Older builds let a late or withdrawn movement rearrange nothing. This lists where hose was
    // taken while some that had arrived earlier stayed, and the first day that it was.
    db.step(
      "create_disorder",
      """
        create table disorder (
          fire_id bigint not null references fire,
          item_id bigint not null references item,
          since date not null,
          primary key (fire_id, item_id));
        with ranked as (
          select *, row_number() over (order by arrived_on, movement_id, id) as turn
          from lot where pump_id is null),
        used as (
          select source.fire_id, source.item_id, source.turn, min(onward.turn) as begun,
            min(onward.arrived_on) as begun_on,
            case when source.held > 0 then 'infinity'::float8 else max(onward.turn) end as emptied
          from ranked source left join ranked onward on onward.source_id = source.id
          where source.fire_id is not null
          group by source.fire_id, source.item_id, source.turn, source.held),
        compared as (
          select *, max(emptied) over (
            partition by fire_id, item_id order by turn
            rows between unbounded preceding and 1 preceding) as earlier_emptied
          from used)
        insert into disorder
        select fire_id, item_id, min(begun_on) from compared where begun < earlier_emptied
        group by fire_id, item_id
        """,
    ),
    // An older build would divide such a cost by days when its pile was rearranged.
    db.step("let_cost_name_fire", "alter table cost add at_fire_id bigint references fire")
      .block_rollback(),
    db_rules.on_update(
      "cost_keeps_its_fire",
      "cost",
      "new.at_fire_id is not distinct from old.at_fire_id",
    ),
    db_rules.on_insert(
      "named_fire_pays_alone",
      "charge",
      "not exists (select 1 from cost where id = new.cost_id and at_fire_id <> new.fire_id)",
    ),
    // A pump's readings in the order that they were taken, from its registration or its latest
    // correction on. What it showed before this step counts as one reading, of no movement. An
    // older build would take readings without adding them here.
    db.step(
      "create_reading",
      """
        create table reading (
          pump_id bigint not null references pump,
          id bigserial,
          movement_id bigint references movement,
          meter_hours bigint not null check (meter_hours >= 0),
          read_on date not null,
          read_at timestamptz,
          primary key (pump_id, id));
        create index reading_by_movement on reading (movement_id) where movement_id is not null;
        insert into reading (pump_id, meter_hours, read_on, read_at)
        select id, meter_hours, read_on, read_at from pump
        """,
    ).block_rollback(),
  ]
}
