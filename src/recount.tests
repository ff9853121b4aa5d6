import ./helpers/prices { us }

// Each count's shortfall, or 0 if it has none.
fn shortfalls_of(counts: [Int]) -> List<Int> {
  var history = History {}, found = List<Int>()
  for cents in counts {
    var totals = Totals()
    if cents > 0 { totals[us] = cents }
    found.push(Int(history.shortfalls(totals).get(us) else 0))
    history.add(totals)
  }

  found
}

test "a figure that matches or beats the highest stands at once" {
  expect shortfalls_of([0, 20, 20, 45]) == [0, 0, 0, 0]
  expect shortfalls_of([45, 25, 45]) == [0, 20, 0]
}

test "a lower figure stands only when two counts running agree" {
  expect shortfalls_of([45, 25, 25, 25]) == [0, 20, 0, 0]
  expect shortfalls_of([45, 0, 0]) == [0, 45, 0]
  expect shortfalls_of([45, 25, 30, 25]) == [0, 20, 15, 20]
}

test "the highest figure is remembered after a lower one has stood" {
  expect shortfalls_of([45, 25, 25, 30]) == [0, 20, 0, 15]
}
