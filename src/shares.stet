// Climbers share their pyramids with coaches.
import error
import json { Json }
import sql { Row }
import server/db { Page, Tx }
import server/http { SignedIn }
import server/owned
import server/verbs { Verbs }
import ./access

pub fn add_routes(edit router: http.Router<Text>) {
  router.change("POST /shares", share)
  router.read("GET /shares", list_coaches)
  router.change("DELETE /shares/:coach", stop_sharing)
  router.read("GET /climbers", list_climbers)
}

data NewShare is Json { coach: Text }

fn share(climber: SignedIn<Text>, edit tx: Tx, new: NewShare) {
  coach_id = id_of_coach(edit tx, new.coach)
  tx.execute("""
    insert into {access.own_shares(climber)} (coach_id) values ({coach_id})
    on conflict (climber_id, coach_id) do nothing
    """)
}

fn stop_sharing(climber: SignedIn<Text>, edit tx: Tx, coach: Str) {
  coach_id = id_of_coach(edit tx, coach)
  tx.must_change("delete from {access.own_shares(climber)} where coach_id = {coach_id}")
}

fn id_of_coach(edit tx: Tx, name: Str) -> Text {
  tx.one<Text>("select id from {access.coaches()} where name = {name}")
    else fail error.not_found("no coach has that name")
}

// A share, with the name of the person at its other end.
data Listed is Json, Row { name: Text }

fn list_coaches(climber: SignedIn<Text>, paging: owned.Wanted<100>) -> Page<Listed> {
  rows: sql.Rows<Listed> = """
    select coach.name
    from {access.own_shares(climber)} given
    join {access.coaches()} coach on coach.id = given.coach_id
    """
  db.page<Listed>(rows, "name", paging.page())
}

fn list_climbers(coach: SignedIn<Text>, paging: owned.Wanted<100>) -> Page<Listed> {
  db.page<Listed>(access.climbers_of(coach), "name", paging.page())
}
