// The tables, and where accounts are kept.
import server/db
import server/idempotency_sql
import server/members_sql
import server/session_sql

pub const accounts: members_sql.Accounts = members_sql.Accounts {}

pub type Migrations {}

// At startup the server runs any of these that it hasn't run before. To change a table, add a step
// at the end, and never edit one that has run.
pub Migrations is db.Schema {
  steps = [
    // Another app has another id, so neither starts on the other's database.
    db.app_id("ae94170a78b461c0"),
    members_sql.create_table,
    session_sql.create_table,
    idempotency_sql.create_table,
    db.step(
      "create_profile",
      """
        create table profile (
          id text primary key references st_member on delete cascade,
          name text not null,
          role text not null check (role in ('climber', 'coach')))
        """,
    ),
    db.step(
      "create_ascent",
      """
        create table ascent (
          id bigserial primary key,
          climber_id text not null references st_member on delete cascade,
          crag text not null,
          crag_folded text not null,
          route text not null,
          route_folded text not null,
          route_key text not null,
          discipline text not null,
          outdoors boolean not null,
          system text not null,
          grade text not null,
          style text not null,
          falls integer not null check (falls >= 0),
          rests integer not null check (rests >= 0),
          date date not null);
        create index ascent_by_climber on ascent (climber_id, date, id)
        """,
    ),
    db.step(
      "create_share",
      """
        create table share (
          climber_id text not null references st_member on delete cascade,
          coach_id text not null references st_member on delete cascade,
          primary key (climber_id, coach_id));
        create index share_by_coach on share (coach_id);
        create unique index profile_by_name on profile (name)
        """,
    ),
    db.step(
      "add_share_condition",
      "alter table share add column condition text not null default '', add column system text",
    ),
    // An older build would save an ascent without its place.
    db.step(
      "add_ascent_place_in_day",
      """
        alter table ascent add column place_in_day bigint;
        update ascent set place_in_day = numbered.place
        from (
          select id, row_number() over (partition by climber_id, date order by id) as place
          from ascent) numbered
        where numbered.id = ascent.id;
        alter table ascent alter column place_in_day set not null;
        create unique index ascent_in_order on ascent (climber_id, date, place_in_day);
        drop index ascent_by_climber
        """,
    ).block_rollback(),
    db.step(
      "drop_ascent_id_counter",
      "alter table ascent alter column id drop default; drop sequence ascent_id_seq",
    ),
    // This does what `climbs.straightened` and `climbs.route_key` do. An older build would save
    // a repeat under its old key.
    db.step(
      "straighten_quotes_in_names",
      """
        with marks (curly, straight) as (
          values ('‘‚‛ʼʻ´`′＇“”„\u{201f}\u{2033}\u{ff02}', repeat(chr(39), 9) || repeat(chr(34), 6))),
        plain as (
          select id, case discipline when 'boulder' then 'boulder' else 'roped' end as family,
            translate(crag_folded, curly, straight) as crag,
            translate(route_folded, curly, straight) as route
          from ascent, marks)
        update ascent set crag_folded = plain.crag, route_folded = plain.route,
          route_key = encode(sha256(convert_to(
            array_to_json(array[plain.family, plain.crag, plain.route])::text, 'UTF8')), 'hex')
        from plain
        where plain.id = ascent.id and (plain.crag, plain.route) <> (crag_folded, route_folded)
        """,
    ).block_rollback(),
  ]
}
