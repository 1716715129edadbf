// Each tire costs $50,000 and should last 5,000 hours, so an hour is worth $10.
fn terms_for(quantity: Quantity) -> Terms {
  Terms { quantity, unit_price_cents: 5_000_000, guaranteed_hours: 5_000 }
}

fn retired(hours: Hours, cause: Cause) -> Life { Life { hours, cause, is_decided: true } }

fn running(hours: Hours) -> Life { Life { hours, cause: none, is_decided: false } }

test "a long life offsets an early failure" {
  expect totals(terms_for(2), [retired(1_000, :defect), retired(8_000, :wear)]) == Totals {
    promised_hours: 10_000,
    waived_hours: 0,
    achieved_hours: 9_000,
    expected_hours: 0,
    shortfall_hours: 1_000,
    credit_cents: 1_000_000,
  }

  expect totals(terms_for(2), [retired(1_000, :defect), retired(9_500, :wear)]).credit_cents == 0
}

test "an accident takes its tire out of both totals, however long it had worked" {
  found = totals(terms_for(2), [retired(each(0, 9_000), :accident), retired(4_000, :wear)])
  expect (found.promised_hours, found.achieved_hours) == (5_000, 4_000)
  expect found.credit_cents == 1_000_000
}

test "a line with no tire that counts earns nothing" {
  expect totals(terms_for(1), [retired(10, :accident)]).credit_cents == 0
  expect totals(terms_for(0), []).credit_cents == 0
}

test "a tire that isn't retired is expected to reach its guarantee" {
  expect totals(terms_for(3), []).shortfall_hours == 0
  expect totals(terms_for(3), [retired(1_000, :defect), running(200)]).shortfall_hours == 4_000
  expect totals(terms_for(3), [retired(1_000, :defect), running(6_000)]).shortfall_hours == 3_000
}

test "the credit is rounded once for the line, and a half goes to the mine" {
  terms = Terms { quantity: 3, unit_price_cents: 1, guaranteed_hours: 6 }
  expect totals(terms, List.filled(2, retired(5, :wear))).credit_cents == 0
  expect totals(terms, List.filled(3, retired(5, :wear))).credit_cents == 1
}

test "the largest line can be credited in full" {
  terms = Terms { quantity: 1_000, unit_price_cents: 100_000_000_000, guaranteed_hours: 100_000 }
  expect totals(terms, List.filled(1_000, retired(0, :defect))).credit_cents == 100_000_000_000_000
}

fn scrapped(hours: Hours, tread_mm: tread.Depth) -> Life {
  Life { ..retired(hours, :wear), tread: Tread { new_mm: 100, worn_mm: 20, tread_mm } }
}

test "a waiver is rounded down for each tire, and a bald tire doesn't cancel another's" {
  found = totals(terms_for(3), [scrapped(3_000, 21), scrapped(3_000, 21), scrapped(3_000, 0)])
  expect (found.waived_hours, found.promised_hours, found.achieved_hours) == (124, 14_876, 9_000)
}
