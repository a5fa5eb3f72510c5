// The columns are item, customer, zip and city.
const customers = Split { name: "customers", dependency: Dependency { key: [1], facts: [2, 3] } }
const zips = Split { name: "zips", dependency: Dependency { key: [2], facts: [3] } }
const customer_zips = Split { name: "customers", dependency: Dependency { key: [1], facts: [2] } }

test "a collection can be split again, and the order of the splits doesn't matter" {
  nested = Layout.unsplit(4).with_split(customers).with_split(zips)
  expect nested.base == [0, 1] and nested.splits == [customer_zips, zips]
  expect Layout.unsplit(4).with_split(zips).with_split(customer_zips) == nested
  expect nested.join(["tea", none], [[""], ["Rye"]]) == ["tea", none, "", "Rye"]
}

test "a split can't reuse a name, empty a collection or close a circle" {
  layout = Layout.unsplit(4).with_split(zips)
  expect layout.with_split(Split { ..customer_zips, name: "zips" }) fails :name_taken
  expect layout.with_split(customers) fails :empties_collection

  cities = Split { name: "cities", dependency: Dependency { key: [3], facts: [2] } }
  expect layout.with_split(cities) fails :circular
}

test "a table has at most 16 collections" {
  var layout = Layout.unsplit(20)
  for column in 1..=16 {
    layout = layout.with_split(Split {
      name: "c{column}",
      dependency: Dependency { key: [0], facts: [column] },
    })
  }

  expect not layout.has_room_for(Dependency { key: [0], facts: [17] })
}

test "an undone split's facts go back to where its key is" {
  nested = Layout.unsplit(4).with_split(customers).with_split(zips)
  expect nested.without_split(zips) == Layout.unsplit(4).with_split(customers)
  expect nested.without_split(customer_zips) == Layout.unsplit(4).with_split(zips)
}
