import ./helpers/prices { us }

test "reads a bag" {
  expect read("bag Till 3") == :bag("Till 3")
  expect read(each("bga 3", "baggage")) fails BadLine.unknown
}

test "reads a recount" {
  expect read("recount Till 3") == :recount("Till 3")
  expect read(each("recounted", "Recount Till 3")) fails BadLine.unknown
}

test "reads a declared amount" {
  expect read("declared US 1,250.00") == :declared(us, 125_000)
  expect read(each("declaredUS 5", "Declared US 5")) fails BadLine.unknown
  rest = each("US", "5", "US5", "us 5", "USA 5", "5 US", "US 5 EU 5", "US 5 # a", "US 20,00")
  expect read("declared {rest}") fails BadLine.bad_slip
}
