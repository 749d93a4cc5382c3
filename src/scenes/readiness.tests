// What /healthz says through outages of the database.
import random
import tasks
import server/scenarios { PeerResponse, anonymous, set_peer, wait }
import /src/main { admin, save_build, with_server }

with main

test "the server isn't ready while its database is away, and is once it's back" {
  outage = each(PeerResponse.down, PeerResponse.stall)
  with_server(() => {
    build = save_build(admin(), [])
    expect anonymous().get("/healthz").status() == 200
    set_peer("sql", outage)
    wait(10s)
    expect anonymous().get("/healthz").status() == 503
    set_peer("sql", :ok)
    wait(10s)
    expect anonymous().get("/healthz").status() == 200
    expect admin().get("{build}/verdict").status() == 200
  })
}

// Several callers ask at once, and each has to be answered promptly.
fn readiness() -> List<Text> {
  started = Clock.monotonic()
  replies = tasks.map_index(3, _ => anonymous().get("/healthz"))
  expect Clock.monotonic() - started < 5s
  replies.map(reply => "{reply.status()} {reply.body}")
}

test "through any outages, the server says that it's ready just when it can give a verdict" {
  seed = each(0..4)
  with_server(() => {
    var rng = random.new(seed), refusals = Set<Text>()
    build = save_build(admin(), [])
    states: List<PeerResponse> = [:ok, :ok, :down, :stall, :drop]
    for _ in 0..12 {
      set_peer("sql", rng.choice(states) else panic("there are states"))

      // It mustn't matter whether anyone has asked since the change.
      changed = Clock.monotonic()
      if rng.below(2) == 0 { _ = readiness() }
      wait(5s - (Clock.monotonic() - changed))
      answers = readiness()
      if admin().get("{build}/verdict").status() == 200 {
        expect answers.all(it => it == "200 ok")
      } else {
        expect answers.all(it => it.starts_with("503 "))
        refusals.extend(answers)
      }
    }

    // A refusal is the same whatever went wrong, so it tells a stranger nothing of the database.
    expect refusals.size == 1 and not refusals.any(it => it.contains("127.0.0.1"))
  })
}
