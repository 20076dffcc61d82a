import ./genes { last_stop }

test "only the parts that are due to grow do" {
  genes = Genes((0, 5), (2, 5), (3, 9), (2, 6))
  expect newborn.a_month_on(genes, 2, :hearty) == Body { legs: 11, back: 30, ears: 5, muzzle: 7 }
  expect newborn.a_month_on(genes, 5, :light) == Body { legs: 4, back: 20, ears: 8, muzzle: 5 }
}

test "a forecast matches growing up month by month" (genes: Genes, diet: Diet) {
  var body = newborn
  for age in 0..last_stop { body = body.a_month_on(genes, age, diet) }
  expect body == grown_on(diet, genes)
}

test "measurements follow from the bones" {
  tall = Body { legs: 52, back: 44, ears: 13, muzzle: 18 }
  expect Measure.all.map(measure => tall.measure(measure)) == [78, 72, 52, 44, 18, 61, 96, 22]
}

test "ears and noses stop at the floor" {
  low = Body { legs: 10, back: 36, ears: 53, muzzle: 30 }
  expect low.measure(:ear_tips) == 0 and low.measure(:nose_down) == 0
}
