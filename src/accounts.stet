// Climbers' and coaches' accounts.
import json { Json }
import sql { Row }
import server/account
import server/http { Anyone, NoLimit, Request, Response, SignedIn }
import server/members
import server/verbs { Verbs }
import ./access
import ./database { accounts }

pub fn add_routes(edit router: http.Router<Text>) {
  // These hash a password, so they get a longer time limit. server/members limits their rate.
  router.with(members.slow, group => {
    group.write("POST /join", join)
    group.write("POST /login", log_in)
  })

  router.write("POST /logout", log_out)
}

type Role = climber | coach
Role is Json, Row

data NewAccount is Json { name: Text, password: account.Password, role: Role }
data Profile is Json, Row { name: Text, role: Role }

fn join(_: Anyone<NoLimit>, request: Request, new: NewAccount) -> Response {
  login = members.Login(new.name, new.password)
  members.sign_up_and_log_in(request, login, accounts, (tx, member) => {
    profile = Profile { name: member.name, role: new.role }
    tx.insert(access.new_profile(member), profile)
    http.json(201, json.encode(profile))
  })
}

fn log_in(_: Anyone<NoLimit>, request: Request) -> Response {
  members.log_in(request, members.login_in(request, "name"), accounts, (_, member) => {
    http.json(200, json.object().put("name", member.name).finish())
  })
}

fn log_out(caller: SignedIn<Text>, request: Request) -> Response {
  members.log_out(request, caller, accounts)
}
