import ./households { home_of }

fn puppy(genes: Genes) -> Dog {
  Dog("Pip", none, genes, Looks { coat: :cream, marking: :plain }, 0)
}

test "legs can keep growing long after the rest has stopped" {
  var dog = puppy(Genes((0, 12), (2, 5), (3, 5), (0, 5)))
  dog.tend(:set_care(Care { ..dog.care, bed: 50 }))
  for _ in 0..9 { dog.grow() }
  expect dog.body() == Body { legs: 58, back: 44, ears: 13, muzzle: 18 } and not dog.is_grown()
  for _ in 0..9 { dog.grow() }
  expect dog.body() == Body { legs: 76, back: 44, ears: 13, muzzle: 18 } and dog.is_grown()
}

test "a puppy that outgrows its bed grows slowly until it's measured and refitted" {
  var dog = puppy(Genes((0, 12), (0, 12), (3, 5), (0, 5)))
  for _ in 0..5 { dog.grow() }
  expect dog.history.map(body => body.back) == [20, 28, 36, 42, 48, 54]

  dog.tend(:refit)
  expect not dog.is_comfortable()
  dog.tend(:measure)
  dog.tend(:refit)
  dog.grow()
  expect dog.body().back == 62 and dog.taped().back == 54
}

test "a household goes by the actual dog, and not by an old measurement" {
  cottage = home_of(:cat_owner, 0)
  var dog = puppy(Genes((4, 12), (4, 5), (0, 5), (4, 5)))
  dog.tend(:set_care(Care { ..dog.care, diet: :hearty }))
  for _ in 0..5 { dog.grow() }
  dog.tend(:measure)
  expect cottage.accepts(dog.body())
  expect not dog.move_in(cottage, 5)

  for _ in 5..12 { dog.grow() }
  expect cottage.accepts(dog.taped()) and dog.is_grown() and dog.is_comfortable()
  expect not dog.move_in(cottage, 12)
}
