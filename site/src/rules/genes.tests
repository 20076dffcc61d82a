const early = Genes((0, 5), (1, 6), (2, 7), (3, 8))
const late = Genes((4, 12), (3, 11), (1, 10), (0, 9))

test "a part can start as one parent's does and stop as the other's does" {
  puppy =
    inherit(early, late, [Gene { part: :legs, edge: :stop }, Gene { part: :ears, edge: :start }])
  expect puppy == Genes((0, 12), (1, 6), (1, 7), (3, 8))
}

test "a gene that neither parent has is noticed" {
  expect early.come_from(early, late)
  expect not Genes((0, 5), (1, 6), (2, 7), (2, 8)).come_from(early, late)
  expect not Genes((0, 6), (1, 6), (2, 7), (3, 8)).come_from(early, late)
}

expect all_genes.size == 8
expect early.grown_at() == 8 and late.grown_at() == 12
