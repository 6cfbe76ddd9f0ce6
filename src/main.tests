// These tests run the real server beside an empty database, on a simulated network and clock. The
// clock starts on 2027-03-01.
import json
import keys { FakeKeys }
import server/db { Schema }
import server/scenarios { Reply, TestClient, anonymous, as_user }
import server/test_db

with scenarios

// The test database accepts any client, so its password is empty.
with Keys, KeyChecks = FakeKeys.with_keys([("DATABASE_URL", "".bytes)])

fn with_server(scene: fn()) { test_db.run(main, database.Migrations.steps, scene) }

// ## Accounts

fn credentials(name: Str) -> json.Writer {
  json.object().put("name", name).put("password", "{name} holds on")
}

fn join(name: Str, role: Str) -> Reply {
  anonymous().post("/join", credentials(name).put("role", role).finish())
}

test "anyone can join as a climber or a coach, under a name that's free" {
  with_server(() => {
    joined = join("ann", "climber")
    expect joined.status() == 201 and joined.text_at("role") == "climber"
    expect joined.text_at("token") != ""
    expect join("cy", "coach").text_at("role") == "coach"
    expect join("Ann", "coach").status() == 409
    expect join("bo", "admin").status() == 400
  })
}

fn climber(name: Str) -> TestClient { as_user(name).with_login(join(name, "climber")) }

fn log_in(name: Str) -> TestClient {
  as_user(name).with_login(anonymous().post("/login", credentials(name).finish()))
}

test "logging in takes the password, and logging out ends just that session" {
  with_server(() => {
    (phone, laptop) = (climber("ann"), log_in("ann"))
    expect anonymous().post("/login", `{"name":"ann","password":"a wrong guess"}`).status() == 401
    expect phone.post("/logout", "").status() == 204
    expect phone.post("/logout", "").status() == 401
    expect laptop.post("/logout", "").status() == 204
  })
}

// ## Grades

test "anyone can see how the systems line up" {
  with_server(() => {
    charts = anonymous().get("/systems")
    expect charts.text_at("0.system") == "french" and charts.text_at("1.system") == "yds"
    expect charts.json_at("0.bands.11") == `["6b","6b+"]`
    expect charts.json_at("1.bands.11") == `["5.10c","5.10d"]`
  })
}
