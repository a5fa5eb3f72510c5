// The `from` and `next` of every list that comes in pages.
import server/scenarios { Reply, TestClient }
import ./scenes { is_refusal, sign_up, with_server, zipless_orders }

test "a wrong `from` is refused, and an empty one is the first page" with scenarios {
  list = each("rows", "base", "collections/customers")
  with_server(() => {
    dev = sign_up("dev")
    (path, twin) = ("{zipless_orders(dev)}/{list}?limit=1", "{zipless_orders(dev)}/{list}?limit=1")
    first = dev.get(path)
    next = first.text_at("next")
    for from in ["3", "zz", next[..next.size - 1], dev.get(twin).text_at("next")] {
      expect is_refusal(dev.get("{path}&from={from}"), 400, "bad_request")
    }

    expect dev.get("{path}&from=").body == first.body
  })
}

test "a `next` outlasts its row and a restart" with scenarios {
  with_server(() => {
    dev = sign_up("dev")
    rows = "{zipless_orders(dev)}/rows"
    next = dev.get("{rows}?limit=1").text_at("next")
    expect dev.delete("{rows}/1").status() == 204

    scenarios.kill()
    scenarios.start([])
    expect dev.get("{rows}?limit=1&from={next}").int_at("rows.0.id") == 2
  })
}
