import ./body { Diet, grown_on }
import ./genes { Genes }

test "one hurdle missed is enough to be turned down" {
  narrowboat = home_of(:bargee, 0)
  expect narrowboat.accepts(Body { legs: 16, back: 84, ears: 25, muzzle: 12 })
  expect not narrowboat.accepts(Body { legs: 16, back: 75, ears: 25, muzzle: 12 })
  expect not narrowboat.accepts(Body { legs: 23, back: 84, ears: 25, muzzle: 12 })
  expect not narrowboat.accepts(Body { legs: 22, back: 84, ears: 25, muzzle: 1 })
}

test "any dog can have a newcomer with a doorway, a step and a reach" (
  genes: Genes,
  diet: Diet,
  seed: Int,
) {
  var rng = random.new(seed)
  household = newcomer_for(grown_on(diet, genes), 0, 0, edit rng)
  expect household.hurdles.map(hurdle => hurdle.fixture.kind) == [:doorway, :step, :reach]
  expect household.hurdles.all(hurdle => hurdle.cm > 0)
}

expect Who.newcomer(8).title() == "Mr Thistle" and Who.newcomer(8).place() == "9 Crooked Lane"
