// Many estimates at once, which take turns and don't hold up an inspection.
import keys
import tasks
import server/scenarios { Reply, TestClient, set_peer, wait }
import ../main { with_server }
import ../samples { scissors }
import ../workshop { add_account, add_order, draw, inspect, manager }

with scenarios
with Keys, keys.KeyChecks = workshop.fake_keys()

// Computing takes no time in a scene, so a slow database stands in for a large catalog.
fn slow_down_estimates() {
  for n in 1..=30 {
    _ = add_order("PO-{n}", draw("Pattern {n}", scissors), 5, 50)
  }

  set_peer("sql", :slow(20ms))
}

fn time_to_get(status: Int, request: fn() -> Reply) -> Duration {
  began = Clock.monotonic()
  expect request().status() == status
  Clock.monotonic() - began
}

fn time_to_inspect() -> Duration {
  time_to_get(201, () => inspect(manager(), 1, "grind", `{"scrap":1}`))
}

// The askers send more requests than the server has connections, and each has to be answered.
fn time_to_inspect_behind(askers: [TestClient], path: Str) -> Duration {
  (statuses, took) = tasks.all(
    () => tasks.map_index(20, max_tasks: 20, i => askers[i % askers.size].get(path).status()),
    () => {
      wait(200ms)
      time_to_inspect()
    },
  )

  expect statuses.all(status => status == 200)
  took
}

test "an inspection doesn't wait behind someone who keeps asking for the benches" {
  set_time_limit(2m)
  with_server(() => {
    slow_down_estimates()
    alone = time_to_inspect()
    expect time_to_inspect_behind([add_account("Asma")], "/benches") < alone * 2
  })
}

test "no kind of estimate holds up an inspection, whether one person asks for it or many" {
  set_time_limit(5m)
  with_server(() => {
    everyone = List.filled_by(20, n => add_account("Inspector {n}"))
    slow_down_estimates()
    alone = time_to_inspect()
    for path in ["/routes/1/estimate?quantity=5", "/orders/1/estimate", "/benches", "/shortfalls"] {
      for askers in [20, 1] {
        expect time_to_inspect_behind(everyone[..askers], path) < alone * 2
      }
    }
  })
}

test "someone who asks for the benches too often is told so, and others still get them" {
  set_time_limit(5m)
  with_server(() => {
    asma = add_account("Asma")
    slow_down_estimates()
    (replies, others) = tasks.all(
      () => tasks.map_index(60, max_tasks: 60, _ => asma.get("/benches")),
      () => {
        wait(1s)
        manager().with_timeout(2s).get("/benches")
      },
    )

    expect Set.of(replies.map(reply => reply.status())) == Set.of([200, 429])
    expect replies.any(
      reply => reply.contains("Too many are asking for the benches. Try again soon.")
    )
    expect others.status() == 200
    expect asma.get("/benches").status() == 200
  })
}

test "someone who asks for the shortfalls too often is told so, and still gets the benches" {
  set_time_limit(5m)
  with_server(() => {
    asma = add_account("Asma")
    slow_down_estimates()
    alone = time_to_get(200, () => asma.get("/benches"))
    (pages, meanwhile) = tasks.all(
      () => tasks.map_index(60, max_tasks: 60, _ => {
        began = Clock.monotonic()
        page = asma.get("/shortfalls")
        (page, Clock.monotonic() - began)
      }),
      () => {
        wait(1s)
        time_to_get(200, () => asma.get("/benches"))
      },
    )

    expect Set.of(pages.map(((page, _)) => page.status())) == Set.of([200, 429])
    for (page, took) in pages {
      if page.status() == 200 { continue }
      expect page.text_at("code") == "busy" and 20s <= took < 21s
      expect page.text_at("error") == "Too many are asking for the shortfalls. Try again soon."
    }

    expect meanwhile < alone * 2
  })
}
