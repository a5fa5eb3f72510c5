// Times the proposals for tables of 100 columns and 40,000 rows. README.md says how to run it.
import exec
import random
import /test/driver { sign_up, start, timed, upload }

// Each row is one of 300 customers, who has 90 facts, and 10 cells of its own. Nearly every pair of
// those facts determines the rest.
fn orders(edit rng: random.Rng) -> Text {
  customers = List.filled_by(300, _ => List.filled_by(90, _ => "{rng.below(400)}").join(","))
  var file = List.filled_by(100, column => "c{column}").join(",") + "\n"
  for _ in 0..40_000 {
    file.add(customers[rng.below(customers.size)])
    for _ in 0..10 { file.add(",{rng.below(50)}") }
    file.add("\n")
  }

  file
}

fn main() {
  server = start()
  api = sign_up()
  var rng = random.new(1)
  id = upload(api, orders(edit rng))
  _ = timed(api, "GET", "/tables/{id}/proposals", "", 200, limit: 30s)
  _ = exec.stop(server, :term, 10s)
}
