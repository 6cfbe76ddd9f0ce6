// Which rows a caller may reach. A statement takes each table from one of these functions, so a
// handler can't forget whose the rows are.

import sql
import server/http { SignedIn }
import server/members { NewMember }
import server/row_ids
import server/tables

pub type Profiles {}

Profiles is tables.OfMember {
  name = "profile"
  member_column = "id"
}

pub fn new_profile(member: NewMember) -> sql.Writable<Profiles> {
  Profiles.writable(member.owner())
}

pub type Ascents {}

Ascents is tables.OfMember {
  name = "ascent"
  member_column = "climber_id"
}

pub Ascents is row_ids.Table {
  Key = Int
  fn column() -> row_ids.Column { Ascents.whole().ids_in("id") }
}

pub fn own_ascents(climber: SignedIn<Text>) -> sql.Writable<Ascents> {
  Ascents.writable(climber.owner())
}
