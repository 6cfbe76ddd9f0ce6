// The tables, and where accounts are kept.
import server/db
import server/idempotency_sql
import server/members_sql
import server/session_sql

pub const accounts: members_sql.Accounts = members_sql.Accounts {}

pub type Migrations {}

// At startup the server runs any of these that it hasn't run before. To change a table, add a step
// at the end, and never edit one that has run.
//
// Each change to `spelling.folded` has a step that does the same to the saved names, and works out
// their `spelling.route_key` again. Such a step blocks a rollback, since an older build would save
// a repeat under its old key.
pub Migrations is db.Schema {
  steps = [
    // Another app has another id, so neither starts on the other's database.
    db.app_id("ae94170a78b461c0"),
    members_sql.create_table,
    session_sql.create_table,
    idempotency_sql.create_table,
    db.step(
      "create_profile",
      """
        create table profile (
          id text primary key references st_member on delete cascade,
          name text not null,
          role text not null check (role in ('climber', 'coach')))
        """,
    ),
    db.step(
      "create_ascent",
      """
        create table ascent (
          id bigserial primary key,
          climber_id text not null references st_member on delete cascade,
          crag text not null,
          crag_folded text not null,
          route text not null,
          route_folded text not null,
          route_key text not null,
          discipline text not null,
          outdoors boolean not null,
          system text not null,
          grade text not null,
          style text not null,
          falls integer not null check (falls >= 0),
          rests integer not null check (rests >= 0),
          date date not null);
        create index ascent_by_climber on ascent (climber_id, date, id)
        """,
    ),
    db.step(
      "create_share",
      """
        create table share (
          climber_id text not null references st_member on delete cascade,
          coach_id text not null references st_member on delete cascade,
          primary key (climber_id, coach_id));
        create index share_by_coach on share (coach_id);
        create unique index profile_by_name on profile (name)
        """,
    ),
    db.step(
      "add_share_condition",
      "alter table share add column condition text not null default '', add column system text",
    ),
    // An older build would save an ascent without its place.
    db.step(
      "add_ascent_place_in_day",
      """
        alter table ascent add column place_in_day bigint;
        update ascent set place_in_day = numbered.place
        from (
          select id, row_number() over (partition by climber_id, date order by id) as place
          from ascent) numbered
        where numbered.id = ascent.id;
        alter table ascent alter column place_in_day set not null;
        create unique index ascent_in_order on ascent (climber_id, date, place_in_day);
        drop index ascent_by_climber
        """,
    ).block_rollback(),
    db.step(
      "drop_ascent_id_counter",
      "alter table ascent alter column id drop default; drop sequence ascent_id_seq",
    ),
    // Straightens curly quotes and apostrophes in the folded names.
    db.step(
      "straighten_quotes_in_names",
      """
        with marks (curly, straight) as (
          values ('‘‚‛ʼʻ´`′＇“”„\u{201f}\u{2033}\u{ff02}', repeat(chr(39), 9) || repeat(chr(34), 6))),
        plain as (
          select id, case discipline when 'boulder' then 'boulder' else 'roped' end as family,
            translate(crag_folded, curly, straight) as crag,
            translate(route_folded, curly, straight) as route
          from ascent, marks)
        update ascent set crag_folded = plain.crag, route_folded = plain.route,
          route_key = encode(sha256(convert_to(
            array_to_json(array[plain.family, plain.crag, plain.route])::text, 'UTF8')), 'hex')
        from plain
        where plain.id = ascent.id and (plain.crag, plain.route) <> (crag_folded, route_folded)
        """,
    ).block_rollback(),
    // Drops invisible characters and Latin letters' accents from the folded names, and makes each
    // dash a hyphen. A name in printable ASCII has none of those.
    db.step(
      "drop_accents_from_names",
      """
        with classes (invisible, dash, latin, accent) as (
          values (
            '[\\u0001-\\u001f\\u007f-\\u009f\\u00ad\\u034f\\u061c\\u115f\\u1160\\u17b4\\u17b5'
              || '\\u180b-\\u180f\\u200b-\\u200f\\u202a-\\u202e\\u2060-\\u206f\\u3164\\ufe00-\\ufe0f'
              || '\\ufeff\\uffa0\\ufff0-\\ufff8\\U0001bca0-\\U0001bca3\\U0001d173-\\U0001d17a'
              || '\\U000e0000-\\U000e0fff]',
            '[\\u058a\\u05be\\u1400\\u1806\\u2010-\\u2015\\u2043\\u2053\\u207b\\u208b\\u2212\\u2e17'
              || '\\u2e1a\\u2e3a\\u2e3b\\u2e40\\u2e5d\\u301c\\u3030\\u30a0\\ufe31\\ufe32\\ufe58\\ufe63'
              || '\\uff0d\\U00010d6e\\U00010ead]',
            '[a-z\\u00aa\\u00ba\\u00df-\\u00f6\\u00f8-\\u02b8\\u02e0-\\u02e4\\u1d00-\\u1d25'
              || '\\u1d2c-\\u1d5c\\u1d62-\\u1d65\\u1d6b-\\u1d77\\u1d79-\\u1dbe\\u1e00-\\u1eff\\u2071'
              || '\\u207f\\u2090-\\u209c\\u214e\\u2160-\\u2188\\u2c60-\\u2c7f\\ua722-\\ua787'
              || '\\ua78b-\\ua7dc\\ua7f1-\\ua7ff\\uab30-\\uab5a\\uab5c-\\uab64\\uab66-\\uab69'
              || '\\uff41-\\uff5a\\U00010780-\\U00010785\\U00010787-\\U000107b0\\U000107b2-\\U000107ba'
              || '\\U0001df00-\\U0001df1e\\U0001df25-\\U0001df2a]',
            '[\\u0300-\\u036f\\u1ab0-\\u1aff\\u1dc0-\\u1dff\\ufe20-\\ufe2f]')),
        plain as materialized (
          select id, case discipline when 'boulder' then 'boulder' else 'roped' end as family,
            array(
              select normalize(bare, nfc)
              from unnest(array[crag_folded, route_folded]) with ordinality saved (name, place),
                regexp_replace(name, invisible, '', 'g') visible,
                regexp_replace(visible, dash, '-', 'g') hyphenated,
                btrim(regexp_replace(hyphenated, ' +', ' ', 'g')) spaced,
                regexp_replace(normalize(spaced, nfd), '(' || latin || ')' || accent || '+', '\\1', 'g') bare
              order by place) as names
          from ascent, classes
          where crag_folded || route_folded ~ '[^ -~]')
        update ascent set crag_folded = names[1], route_folded = names[2],
          route_key = encode(sha256(convert_to(
            array_to_json(array[family] || names)::text, 'UTF8')), 'hex')
        from plain
        where plain.id = ascent.id and names <> array[crag_folded, route_folded]
        """,
    ).block_rollback(),
    // Straightens French quotes in the folded names, and drops the spaces beside punctuation.
    db.step(
      "drop_spaces_beside_punctuation",
      """
        with plain as materialized (
          select id, case discipline when 'boulder' then 'boulder' else 'roped' end as family,
            array(
              select regexp_replace(straight, ' ?([-''".,:;!?()/]) ?', '\\1', 'g')
              from unnest(array[crag_folded, route_folded]) with ordinality saved (name, place),
                translate(name, '‹›«»', repeat(chr(39), 2) || repeat(chr(34), 2)) straight
              order by place) as names
          from ascent
          where crag_folded || route_folded ~ '[-''".,:;!?()/‹›«»]')
        update ascent set crag_folded = names[1], route_folded = names[2],
          route_key = encode(sha256(convert_to(
            array_to_json(array[family] || names)::text, 'UTF8')), 'hex')
        from plain
        where plain.id = ascent.id and names <> array[crag_folded, route_folded]
        """,
    ).block_rollback(),
    // Turns the dotless ı into i in the folded names, and drops Greek letters' accents.
    db.step(
      "fold_turkish_and_greek_names",
      """
        with classes (greek, accent) as (
          values (
            '[\\u0370-\\u0373\\u0376\\u0377\\u037a-\\u037d\\u03b1-\\u03e1\\u03f0-\\u03f5\\u03f7-\\u03ff'
              || '\\u1d26-\\u1d2a\\u1d5d-\\u1d61\\u1d66-\\u1d6a\\u1dbf\\uab65]',
            '[\\u0300-\\u036f\\u1ab0-\\u1aff\\u1dc0-\\u1dff\\ufe20-\\ufe2f]')),
        plain as materialized (
          select id, case discipline when 'boulder' then 'boulder' else 'roped' end as family,
            array(
              select normalize(bare, nfc)
              from unnest(array[crag_folded, route_folded]) with ordinality saved (name, place),
                replace(name, 'ı', 'i') dotted,
                regexp_replace(normalize(dotted, nfd), '(' || greek || ')' || accent || '+', '\\1', 'g') bare
              order by place) as names
          from ascent, classes
          where crag_folded || route_folded ~ '[^ -~]')
        update ascent set crag_folded = names[1], route_folded = names[2],
          route_key = encode(sha256(convert_to(
            array_to_json(array[family] || names)::text, 'UTF8')), 'hex')
        from plain
        where plain.id = ascent.id and names <> array[crag_folded, route_folded]
        """,
    ).block_rollback(),
  ]
}
