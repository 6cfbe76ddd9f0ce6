// One member's slow requests take turns, so that they don't hold up the others'.
import tasks
import server/db
import server/scenarios { wait }
import server/test_db
import /src/main { with_server }
import ./helpers {
  climber, coach, levels_in, own_pyramid, preview, pyramid_paths, sample_sheet, send_sheet, share,
  shared_pyramid,
}

with main

// A simulated statement takes no time. This makes each one that reads ascents slow, whatever it is.
fn lock_ascents(how_long: Duration) {
  with db.Pool = db.new_pool(), db.Db = test_db.of_scene() {
    db.transaction(tx => {
      tx.execute("lock table ascent")

      // A transaction can't sleep, but each round trip takes time.
      until = Clock.now() + how_long
      while Clock.now() < until { _ = tx.one<Int>("select 1") }
    })
  }
}

test "however slow a member's pyramids are, they all arrive, and other members don't wait" {
  path = each(pyramid_paths)
  with_server(() => {
    (ann, cy, di) = (climber("ann"), coach("cy"), coach("di"))
    _ = share(ann, "cy")
    (_, statuses, waited) = tasks.all(
      () => lock_ascents(1s),
      () => {
        wait(100ms)
        tasks.map_index(40, _ => cy.get("{path}?system=french").status())
      },
      () => {
        wait(500ms)
        began = Clock.now()

        // This needs a connection as a pyramid does, but reads no ascents.
        expect shared_pyramid(di, "ann").status() == 404
        Clock.now() - began
      },
    )

    expect statuses.all(status => status == 200)
    expect waited < 100ms
  })
}

test "a pyramid that doesn't get a turn is refused, and the turns come back" {
  set_time_limit(120s)
  with_server(() => {
    ann = climber("ann")
    (_, statuses) = tasks.all(
      () => lock_ascents(21s),
      () => {
        wait(100ms)
        tasks.map_index(3, _ => own_pyramid(ann).status())
      },
    )

    expect statuses.sorted() == [200, 200, 429]
    expect levels_in(own_pyramid(ann)) == ""
  })
}

test "a pyramid that takes the database over a minute still arrives" {
  set_time_limit(120s)
  with_server(() => {
    ann = climber("ann").with_timeout(2m)
    (_, status) = tasks.all(
      () => lock_ascents(70s),
      () => {
        wait(100ms)
        own_pyramid(ann).status()
      },
    )

    expect status == 200
  })
}

test "however slow a member's sheets are, they all arrive, and other members don't wait" {
  options = each("", preview, none)
  with_server(() => {
    (ann, di) = (climber("ann"), coach("di"))
    (_, statuses, waited) = tasks.all(
      () => lock_ascents(1s),
      () => {
        wait(100ms)
        tasks.map_index(40, _ => match options {
          some(query_string) => send_sheet(ann, sample_sheet, query_string).status()
          none => ann.get("/ascents.csv").status()
        })
      },
      () => {
        wait(500ms)
        began = Clock.now()
        expect shared_pyramid(di, "ann").status() == 404
        Clock.now() - began
      },
    )

    expect statuses.all(status => status == 200)
    expect waited < 100ms
  })
}
