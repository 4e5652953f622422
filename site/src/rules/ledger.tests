const perch = Catch { id: 3, species: :perch, grams: 500 }
const pike = Catch { id: 8, species: :pike, grams: 2000 }

test "a fish keeps the first fate that it's given" {
  var ledger = Ledger()
  ledger.hold(pike)
  ledger.settle(:dropped)
  ledger.settle(:delivered)
  expect ledger.entries == [Entry { fish: pike, fate: :dropped }]
}

test "only delivered fish are weighed" {
  var ledger = Ledger()
  ledger.hold(pike)
  ledger.settle(:dropped)
  ledger.hold(perch)
  expect delivered_grams(ledger.entries) == 0
  ledger.settle(:delivered)
  expect delivered_grams(ledger.entries) == 500
}
