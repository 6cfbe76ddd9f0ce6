// Which rows a caller may reach. A statement takes each table from one of these functions, so a
// handler can't forget whose the rows are.

import error
import sql { Row }
import server/db { Tx }
import server/http { SignedIn }
import server/members { NewMember }
import server/row_ids
import server/tables
import ./conditions { Condition }

pub type Profiles {}

Profiles is tables.OfMember {
  name = "profile"
  member_column = "id"
}

pub fn new_profile(member: NewMember) -> sql.Writable<Profiles> {
  Profiles.writable(member.owner())
}

pub type Ascents {}

Ascents is tables.OfMember {
  name = "ascent"
  member_column = "climber_id"
}

pub Ascents is row_ids.Table {
  Key = Int
  fn column() -> row_ids.Column { Ascents.whole().ids_in("id") }
}

pub fn own_ascents(climber: SignedIn<Text>) -> sql.Writable<Ascents> {
  Ascents.writable(climber.owner())
}

// ## Sharing

// A share belongs to the climber who gave it, so nobody can give themselves one.
pub type Shares {}

Shares is tables.OfMember {
  name = "share"
  member_column = "climber_id"
  may_cross = ["coach_id"]
}

pub fn own_shares(climber: SignedIn<Text>) -> sql.Writable<Shares> {
  tables.any_owner_references<Shares>()  // A share names a coach, who is another member.
  Shares.writable(climber.owner())
}

pub data Person is Row { id: Text, name: Text }

// Any member may share with any coach.
pub fn coaches() -> sql.Rows<Person> { Profiles.whole().any_owner_read<Person>("role = 'coach'") }

pub data Received is Row { climber_id: Text, condition: Condition }

pub fn shares_with(coach: SignedIn<Text>) -> sql.Rows<Received> {
  Shares.whole().any_owner_read<Received>("coach_id = {coach.id}")
}

pub fn climbers_of(coach: SignedIn<Text>) -> sql.Rows<Person> {
  Profiles.whole().any_owner_read<Person>("id in (select climber_id from {shares_with(coach)})")
}

// What a pyramid is built from. Only this module can make one. `share` is the condition that the
// climber put on their share, and accepts everything in their own view.
pub check View {
  pub readonly ascents: sql.Rows<Ascents>,
  pub readonly share: Condition,
  pub readonly is_own: Bool,
}

pub fn own_view(climber: SignedIn<Text>) -> View {
  View { ascents: Ascents.readable(climber.owner()), share: conditions.everything(), is_own: true }
}

// Fails with the same 404 whether the climber hasn't shared or doesn't exist.
pub fn shared_view(edit tx: Tx, coach: SignedIn<Text>, climber_name: Str) -> View {
  // There's no view without a share that this call has found, or without that share's condition.
  claim if succeeds {
    any db.Tx.one<Received>(_, _) returned found {
      found is some(given) and given.condition == result.share
    }
  }

  claim if succeeds { not result.is_own }

  named = climbers_of(coach).where("name = {climber_name}")
  share = shares_with(coach).where("climber_id = (select id from {named})")
  received = error.found(tx.one<Received>("select * from {share}"))

  // The rows test the share too, so no statement on them can reach an ascent that isn't shared.
  ascents = Ascents.whole().shared().where("climber_id = (select climber_id from {share})")
  View { ascents: ascents.read_only(), share: received.condition, is_own: false }
}
