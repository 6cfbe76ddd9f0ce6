// Climbers share their pyramids with coaches.
import error
import json { Json }
import sql { Row }
import server/db { Page, Tx }
import server/http { SignedIn }
import server/owned
import server/verbs { Verbs }
import ./access
import ./conditions
import ./grades { System }

pub fn add_routes(edit router: http.Router<Text>) {
  router.change("POST /shares", share)
  router.read("GET /shares", list_coaches)
  router.change("DELETE /shares/:coach", stop_sharing)
  router.read("GET /climbers", list_climbers)
}

data NewShare is Json { coach: Text, condition: conditions.Typed = "", system: System? = none }

// Sharing again with the same coach replaces the condition.
fn share(climber: SignedIn<Text>, edit tx: Tx, new: NewShare) {
  coach_id = id_of_coach(edit tx, new.coach)
  condition = conditions.read(new.condition, new.system, access.own_view(climber), Clock.now())
  tx.execute("""
    insert into {access.own_shares(climber)} (coach_id, condition, system)
    values ({coach_id}, {condition.formula}, {condition.system})
    on conflict (climber_id, coach_id)
    do update set condition = excluded.condition, system = excluded.system
    """)
}

fn stop_sharing(climber: SignedIn<Text>, edit tx: Tx, coach: Str) {
  coach_id = id_of_coach(edit tx, coach)
  tx.must_change("delete from {access.own_shares(climber)} where coach_id = {coach_id}")
}

fn id_of_coach(edit tx: Tx, name: Str) -> Text {
  tx.one<Text>("select id from {access.coaches()} where name = {name}")
    else fail error.not_found("no coach has that name")
}

// A share, with the name of the person at its other end.
data Listed is Json, Row { name: Text, condition: Text, system: System? }

fn list_coaches(climber: SignedIn<Text>, paging: owned.Wanted<100>) -> Page<Listed> {
  rows: sql.Rows<Listed> = """
    select coach.name, given.condition, given.system
    from {access.own_shares(climber)} given
    join {access.coaches()} coach on coach.id = given.coach_id
    """
  db.page<Listed>(rows, "name", paging.page())
}

fn list_climbers(coach: SignedIn<Text>, paging: owned.Wanted<100>) -> Page<Listed> {
  rows: sql.Rows<Listed> = """
    select climber.name, received.condition, received.system
    from {access.shares_with(coach)} received
    join {access.climbers_of(coach)} climber on climber.id = received.climber_id
    """
  db.page<Listed>(rows, "name", paging.page())
}
