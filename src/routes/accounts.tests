import tasks
import server/scenarios { TestClient, anonymous, checkpoint, day, start, wait }
import ../scenes { is_refusal, sign_up, with_server }

test "an old session needs the password to delete the account" with scenarios {
  with_server(() => {
    ann = sign_up("ann")
    wait(day)
    expect ann.delete("/me").status() == 403
    expect ann.call("DELETE", "/me", `{"password":"ann password"}`).status() == 204
  })
}

test "an upload and its owner's leaving can't both get through" with scenarios {
  with_server(() => {
    dev = sign_up("dev")
    statuses = simulate(
      only: [],
      () => tasks.all(
        () => dev.post("/tables", `{"name":"orders","columns":["a"]}`).status(),
        () => dev.delete("/me").status(),
      ),
    )

    expect statuses is (201, 409) | (401, 204)
    scenarios.wait(1m)
    expect scenarios.stored_rows("contents.layouts").size == if statuses.0 == 201 { 1 } else { 0 }
  })
}

fn send_name(client: TestClient, path: Str, name: Str) -> scenarios.Reply {
  client.post(path, "name={name}&password={name}+password", :form)
}

fn with_join_code(code: Str) -> TestClient { anonymous().with_header("Join-Code", code) }

test "with a join code set, only that code makes an account, and it isn't logged" with scenarios {
  with_server(() => {
    _ = sign_up("ann")
    since = checkpoint()
    start(["JOIN_CODE=open-sesame-42"])

    // The first of these sends no header.
    for wrong in ["", "open-sesame-4", "open-sesame-421", "OPEN-SESAME-42"] {
      for name in ["ann", "bo"] {
        refused = send_name(with_join_code(wrong), "/join", name)
        expect is_refusal(refused, 403, "join_code_required")
      }
    }

    expect send_name(anonymous(), "/login", "bo").status() == 401
    expect send_name(with_join_code("open-sesame-42"), "/join", "ann").status() == 409
    expect send_name(with_join_code("open-sesame-42"), "/join", "bo").status() == 200
    for name in ["ann", "bo"] { expect scenes.log_in(name).get("/tables").status() == 200 }

    wait(1m)
    expect since.was_logged("/join") and since.places_reached("open-sesame").is_empty()
  })
}

test "an empty join code leaves sign-up open, whatever is sent" with scenarios {
  with_server(() => {
    start(["JOIN_CODE="])
    expect send_name(with_join_code(each("", "anything")), "/join", "ann").status() == 200
  })
}
