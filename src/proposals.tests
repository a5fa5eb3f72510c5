import ./layout { Dependency, Split }

test "following the first proposal each time untangles customers, and then their zip codes" {
  rows = List<Row>.filled_by(120, at => [
    "order {at}",
    "customer {at % 12}",
    "zip {at % 6}",
    "city {at % 3}",
  ])
  var layout = Layout.unsplit(4)
  for expected in [Dependency { key: [1], facts: [2, 3] }, Dependency { key: [2], facts: [3] }] {
    dependency = propose(layout, rows, 20)[0].dependency()
    expect dependency == expected
    layout = layout.with_split(Split { name: "by_{dependency.key[0]}", dependency })
  }

  expect propose(layout, rows, 20) == []
}
