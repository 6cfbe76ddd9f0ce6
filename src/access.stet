// Which rows a caller may reach. A statement takes each table from one of these functions, so a
// handler can't forget whose the rows are.

import sql
import server/members { NewMember }
import server/tables

pub type Profiles {}

Profiles is tables.OfMember {
  name = "profile"
  member_column = "id"
}

pub fn new_profile(member: NewMember) -> sql.Writable<Profiles> {
  Profiles.writable(member.owner())
}
