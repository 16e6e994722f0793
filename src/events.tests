import server/scenarios { anonymous, kill, start, stored_rows }
import ./scenes { sign_up, with_server }

test "an event is saved once for each idempotency key, and survives a crash" with scenarios {
  with_server(() => {
    ann = sign_up("ann").with_header("idempotency-key", "k")
    for _ in 0..2 {
      expect ann.post("/events", `{"title":"A wedding"}`).status() == 201
    }

    kill()
    start([])
    expect stored_rows("events").size == 1
  })
}

test "an event needs a title, and a manager who is signed in" with scenarios {
  with_server(() => {
    expect sign_up("ann").post("/events", `{"title":" "}`).status() == 400
    expect anonymous().post("/events", `{"title":"A wedding"}`).status() == 401
  })
}
