// Times the proposals for tables of 100 columns and 40,000 rows. README.md says how to run it.
import exec
import random
import /test/driver { sign_up, start, timed, upload }

// Each row is one of the customers, who has 90 facts, and 10 cells of its own. A fact has one of so
// many `values`, and is mistyped in `typos` percent of the rows.
data Shape { customers: Size, values: Int, typos: Int }

const shapes = [
  Shape { customers: 300, values: 400, typos: 0 },  // Nearly every pair determines the rest.
  Shape { customers: 300, values: 30, typos: 0 },   // Every pair nearly does.
  Shape { customers: 2_000, values: 1_000_000, typos: 1 },
  Shape { customers: 1, values: 100, typos: 100 },  // Nothing determines anything.
  Shape { customers: 1, values: 2, typos: 100 },
]

fn orders(shape: Shape) -> Text {
  var rng = random.new(1)
  customers = List.filled_by(shape.customers, _ => List.filled_by(90, _ => rng.below(shape.values)))
  var file = List.filled_by(100, column => "c{column}").join(",") + "\n"
  for _ in 0..40_000 {
    for fact in customers[rng.below(customers.size)] {
      file.add("{if rng.below(100) < shape.typos { rng.below(shape.values) } else { fact }},")
    }

    file.add(List.filled_by(10, _ => "{rng.below(50)}").join(",") + "\n")
  }

  file
}

fn main() {
  server = start()
  api = sign_up()
  for shape in shapes {
    id = upload(api, orders(shape))
    for tolerance in [20, 100] {
      _ = timed(api, "GET", "/tables/{id}/proposals?tolerance={tolerance}", "", 200, limit: 75s)
    }
  }

  _ = exec.stop(server, :term, 10s)
}
