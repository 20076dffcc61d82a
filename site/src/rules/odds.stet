// What a pairing might produce, worked out from every way that the coins could fall.
import ./body { Body, Diet, grown_on }
import ./genes { Gene, Genes, Part, all_genes, inherit }
import ./households { Household }
import ./hurdles { Hurdle }
import ./notebook { Timing, Guess, either }
import ./pairing { Picks }

pub data Plan { first: Genes, second: Genes, picks: Picks }

// The chance for one puppy, on whichever steady diet gives the best one.
pub data Odds { percent: Int, diet: Diet }

// These are all equally likely.
pub fn Plan.outcomes(self) -> List<Genes> {
  var ways: List<List<Gene>> = [all_genes.filter(gene => @picks.get(gene) == :second)]
  for gene in all_genes {
    if @picks.has(gene) or @first.age(gene) == @second.age(gene) { continue }
    ways += ways.map(way => way + [gene])
  }

  ways.map(from_second => inherit(@first, @second, from_second))
}

pub fn percent_of(count: Int, total: Int) -> Int {
  require 0 <= count <= total and total > 0

  // This shows 0 only if there's no chance, and 100 only if it's certain.
  claim (result == 0) == (count == 0) and (result == 100) == (count == total)

  max(count * 100 / total, min(count, 1))
}

pub fn odds(household: Household, outcomes: [Genes]) -> Odds {
  var best = Odds { percent: 0, diet: :regular }
  for diet in [Diet.regular, :hearty, :light] {
    suited = outcomes.count(genes => household.accepts(grown_on(diet, genes)))
    percent = percent_of(suited, outcomes.size)
    if percent > best.percent { best = Odds { percent, diet } }
  }

  best
}

pub fn chance_of_passing(hurdle: Hurdle, outcomes: [Genes], diet: Diet) -> Int {
  percent_of(outcomes.count(genes => hurdle.passes(grown_on(diet, genes))), outcomes.size)
}

// The smallest and the largest puppy that there could be, when grown on regular meals.
pub fn extremes(outcomes: [Genes]) -> (Body, Body) {
  bodies = outcomes
    .map(genes => grown_on(:regular, genes))
    .sorted_by(body => Part.all.sum(part => body.bone(part)))
  (bodies[0], bodies[bodies.size - 1])
}

fn Plan.guess(self, gene: Gene) -> Guess {
  (a, b) = (@first.age(gene), @second.age(gene))
  match @picks.get(gene) {
    some(:first) => either(a, a)
    some(:second) => either(b, b)
    none => either(a, b)
  }
}

pub fn Plan.timing(self, part: Part) -> Timing {
  Timing { start: @guess(Gene { part, edge: :start }), stop: @guess(Gene { part, edge: :stop }) }
}
