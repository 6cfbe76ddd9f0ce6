// Joining, logging in and logging out.
import server/scenarios { anonymous }
import /src/main { with_server }
import ./helpers {
  climber, climber_with_punctuated_names, coach, join, log_in, share, shared_pyramid,
}

with main

test "anyone can join as a climber or a coach, under a name that's free" {
  with_server(() => {
    joined = join("ann", "climber")
    expect joined.status() == 201 and joined.text_at("role") == "climber"
    expect joined.text_at("token") != ""
    expect join("cy", "coach").text_at("role") == "coach"
    expect join("Ann", "coach").status() == 409
    expect join("bo", "admin").status() == 400
  })
}

test "logging in takes the password, and logging out ends just that session" {
  with_server(() => {
    (phone, laptop) = (climber("ann"), log_in("ann"))
    expect anonymous().post("/login", `{"name":"ann","password":"a wrong guess"}`).status() == 401
    expect phone.post("/logout", "").status() == 204
    expect phone.post("/logout", "").status() == 401
    expect laptop.post("/logout", "").status() == 204
  })
}

test "logging in ignores the case of a name, but a share and a path don't" {
  with_server(() => {
    (ann, cy) = (climber_with_punctuated_names("ann"), coach("cy"))
    logged_in = anonymous().post("/login", `{"name":"ANN","password":"ann holds on"}`)
    expect logged_in.status() == 200 and logged_in.text_at("name") == "ann"
    expect share(ann, "CY").status() == 404 and share(ann, "cy").status() == 204
    expect shared_pyramid(cy, "ANN").status() == 404 and shared_pyramid(cy, "ann").status() == 200
  })
}
