import tasks
import server/scenarios { day, wait }
import ../scenes { sign_up, with_server }

test "an old session needs the password to delete the account" with scenarios {
  with_server(() => {
    ann = sign_up("ann")
    wait(day)
    expect ann.delete("/me").status() == 403
    expect ann.call("DELETE", "/me", `{"password":"ann password"}`).status() == 204
  })
}

test "an upload and its owner's leaving can't both get through" with scenarios {
  with_server(() => {
    dev = sign_up("dev")
    statuses = simulate(
      only: [],
      () => tasks.all(
        () => dev.post("/tables", `{"name":"orders","columns":["a"]}`).status(),
        () => dev.delete("/me").status(),
      ),
    )

    expect statuses is (201, 409) | (401, 204)
    scenarios.wait(1m)
    expect scenarios.stored_rows("contents.layouts").size == if statuses.0 == 201 { 1 } else { 0 }
  })
}
