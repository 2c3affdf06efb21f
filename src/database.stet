// The tables, and the rules that the database itself enforces.
import server/db
import server/db_rules
import server/idempotency_sql
import server/row

pub type Migrations {}

// At startup the server runs any of these that it hasn't run before. To change a table, add a step
// at the end, and never edit one that has run.
pub Migrations is db.Schema {
  steps = [
    // Another app has another id, so neither starts on the other's database. Only change it if you
    // copy this project to begin a new app.
    db.app_id("49799bebcff84ff3"),
    idempotency_sql.create_table,
    db.step(
      "create_account",
      """
        create table account (
          id bigserial primary key,
          name text not null,
          role text not null,
          token_hash bytea unique);
        insert into account (name, role) values ('admin', 'admin')
        """,
    ),
    db.step(
      "create_track",
      """
        create table track (
          id bigserial primary key,
          name text not null unique,
          from_m bigint not null,
          to_m bigint not null check (from_m < to_m),
          line_speed bigint not null check (line_speed > 0))
        """,
    ),
    db.step(
      "create_restriction",
      """
        create table restriction (
          id bigserial primary key,
          track_id bigint not null references track,
          direction text not null check (direction in ('increasing', 'decreasing')),
          from_m bigint not null,
          to_m bigint not null check (from_m < to_m),
          speed bigint not null check (speed > 0),
          starts_at timestamptz not null,
          ends_at timestamptz check (starts_at < ends_at),
          job text not null,
          status text not null default 'proposed',
          proposed_by bigint not null references account,
          approved_by bigint references account,
          approved_at timestamptz,
          closed_by bigint references account,
          closed_at timestamptz,
          over_at timestamptz not null
            generated always as (least(ends_at, closed_at, 'infinity')) stored,
          check (status in ('proposed', 'approved', 'rejected', 'withdrawn', 'lifted')),
          check ((approved_at is not null) = (status in ('approved', 'lifted'))),
          check ((closed_at is null) = (status in ('proposed', 'approved'))));
        create index restriction_by_track on restriction (track_id, id);
        create index restriction_by_end on restriction (track_id, over_at)
        """,
    ),
    db_rules.on_update(
      "terms_never_change",
      "restriction",
      """
        (new.track_id, new.direction, new.from_m, new.to_m, new.speed, new.starts_at, new.ends_at,
          new.job, new.proposed_by)
        is not distinct from
        (old.track_id, old.direction, old.from_m, old.to_m, old.speed, old.starts_at, old.ends_at,
          old.job, old.proposed_by)
        """,
    ),
    db_rules.on_update(
      "decisions_are_final",
      "restriction",
      """
        old.status = 'proposed' or (old.status = 'approved' and new.status = 'lifted'
          and new.approved_by = old.approved_by and new.approved_at = old.approved_at)
        """,
    ),
    db_rules.on_delete("restrictions_are_kept", "restriction", "false"),
    db.step(
      "create_braking",
      """
        create table braking (
          from_speed bigint not null,
          to_speed bigint not null check (0 <= to_speed and to_speed < from_speed),
          distance_m bigint not null check (distance_m > 0),
          primary key (from_speed, to_speed))
        """,
    ),

    // Such a row covers every drop that the track can have, so none is left without a warning.
    db_rules.always(
      "trains_can_stop",
      "track",
      "exists (select 1 from braking where to_speed = 0 and from_speed >= track.line_speed)",
      message: "the braking table needs a row from each track's line speed, or more, to 0",
    ),
    db.step(
      "add_sign_spacing",
      "alter table track add sign_spacing_m bigint not null default 200 check (sign_spacing_m > 0)",
    ),
    db.step(
      "create_sign_list",
      """
        create table sign_list (
          track_id bigint not null references track,
          number bigint not null,
          night date not null,
          issued_by bigint not null references account,
          issued_at timestamptz not null,
          plan jsonb not null,
          primary key (track_id, number))
        """,
    ),
    db_rules.on_update("lists_never_change", "sign_list", "false"),
    db_rules.on_delete("lists_are_kept", "sign_list", "false"),

    // The proof about `issue` trusts that it's handed the track's last list. These check that it
    // was.
    db_rules.on_insert(
      "lists_are_numbered_in_turn",
      "sign_list",
      """
        new.number = 1 or exists (
          select 1 from sign_list where track_id = new.track_id and number = new.number - 1)
        """,
    ).ignorable(),

    // What stood and what goes up are together the same as what comes down and what's left.
    db_rules.on_insert(
      "lists_follow_on",
      "sign_list",
      """
        array(select sign::text collate "C" from jsonb_array_elements(
          coalesce((select plan -> 'signs' from sign_list
            where track_id = new.track_id and number = new.number - 1), '[]')
          || (new.plan -> 'changes' -> 'install')
          || jsonb_path_query_array(new.plan, '$.changes.change[*].to')) sign order by 1)
        = array(select sign::text collate "C" from jsonb_array_elements(
          (new.plan -> 'signs')
          || (new.plan -> 'changes' -> 'remove')
          || jsonb_path_query_array(new.plan, '$.changes.change[*].from')) sign order by 1)
        """,
    ).ignorable(),

    // The routes keep the rest by themselves. As rules, they also cover one that's added later.
    db_rules.on_update("roles_never_change", "account", "new.role = old.role").ignorable(),
    db_rules.on_update(
      "tracks_never_change",
      "track",
      "(new.from_m, new.to_m, new.line_speed) = (old.from_m, old.to_m, old.line_speed)",
    ).ignorable(),
    db_rules.on_insert(
      "controllers_issue",
      "sign_list",
      "exists (select 1 from account where id = new.issued_by and role = 'controller')",
    ).ignorable(),

    // The first account's token is a setting. A stored one would be a second, and replacing either
    // would leave the other working.
    db.step("end_first_admins_token", "update account set token_hash = null where id = 1")
      .ignorable(),
    db_rules.always(
      "first_admin_has_no_stored_token",
      "account",
      "id <> 1 or token_hash is null",
      message: "the first account's token is ADMIN_TOKEN, so change that setting to replace it",
    ).ignorable(),

    // Without this, a missing part would leave `lists_follow_on` with nothing to compare.
    db_rules.on_insert(
      "lists_have_every_part",
      "sign_list",
      """
        jsonb_typeof(new.plan -> 'signs') = 'array'
          and jsonb_typeof(new.plan -> 'changes' -> 'install') = 'array'
          and jsonb_typeof(new.plan -> 'changes' -> 'change') = 'array'
          and jsonb_typeof(new.plan -> 'changes' -> 'remove') = 'array'
        """,
    ).ignorable(),

    // Tonight's plan reads the night's lists, and its track may have years of others.
    db.step(
      "index_lists_by_night",
      "create index concurrently if not exists sign_list_by_night on sign_list (track_id, night)",
    ),
  ]
}

// All copies of the server go by the database's clock, so what one has just approved is in force
// for the others. It's cut to the millisecond, so that a time in a reply is the one that's stored.
//
// SQL's `now()` won't do. It's when the transaction began, which can be before it waited its turn,
// and so before a decision that it sees.
pub fn now(edit tx: db.Tx) -> Moment {
  row.required(tx.one<Moment>("select clock_timestamp()")).round_down(1ms)
}

// The database ends a transaction that sends nothing for 3 s. This gives one as long as its
// request.
pub fn allow_long_pauses(edit tx: db.Tx) {
  _ = tx.one<Text>("select set_config('idle_in_transaction_session_timeout', '30s', true)")
}
