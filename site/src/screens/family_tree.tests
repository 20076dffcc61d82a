// These read the tree back from the page, and know nothing of how it's laid out.
import json
import test_tabs { BoundingBox, BrowserTab, css, open_tab }
import ../rules/kennel { Kennel }
import ../rules/pairing { Picks }
import ../testing/breeder { finished_game }
import ../testing/families { family_of_48, random_family }
import ../testing/kennels { raise_and_place_everyone }
import ../testing/steps { pass_months, record_of }

with test_tabs

type Point = (F64, F64)

data Card { name: Text, box: BoundingBox }

// The points are in order, and at most `stride` apart.
data Stroke { points: List<Point>, is_marked: Bool }

const stride = 4.0
const visible_gap = 8.0

fn number_in(word: Str) -> F64 { word.to_float() else panic("{word} isn't a number") }

fn attribute_of(tab: BrowserTab, selector: Str, name: Str) -> Text {
  tab.attribute(css(selector), name) else panic("{selector} has no {name}")
}

fn cards_in(tab: BrowserTab) -> List<Card> {
  [x, y, width, height] = ["x", "y", "width", "height"].map(
    name => number_in(attribute_of(tab, ".relative.traced > rect", name))
  ) else panic("there are four")
  names = tab.texts(css(".relative"))
  List.filled_by(names.size, id => {
    place = attribute_of(tab, "g.relative:nth-of-type({id + 1})", "transform")
    shift = place.replace("translate(", "").replace(")", "").words().list().map(number_in)
    Card { name: names[id], box: BoundingBox { x: x + shift[0], y: y + shift[1], width, height } }
  })
}

// The point that's `share` of the way along a Bézier curve.
fn along(controls: [Point], share: F64) -> Point {
  if controls.size == 1 { return controls[0] }
  (a, b) = (along(controls[..controls.size - 1], share), along(controls[1..], share))
  (a.0 + (b.0 - a.0) * share, a.1 + (b.1 - a.1) * share)
}

fn distance(a: Point, b: Point) -> F64 { (a.0 - b.0).hypot(a.1 - b.1) }

fn points_on(path: Str) -> List<Point> {
  words = path.words().list()
  var points: List<Point> = [(number_in(words[1]), number_in(words[2]))], at = 3
  while at < words.size {
    rest = words[at + 1..]
    numbers = rest[..rest.find_where(word => word.to_float() is none) else rest.size].map(number_in)
    pen = points[points.size - 1]
    var controls: List<Point> = [pen]
    match words[at] {
      "H" => controls.push((numbers[0], pen.1))
      "V" => controls.push((pen.0, numbers[0]))
      "L" | "Q" | "C" => for pair in numbers.chunks(2) { controls.push((pair[0], pair[1])) }
      else => panic("can't follow {path}")
    }

    legs = List.filled_by(controls.size - 1, i => distance(controls[i], controls[i + 1]))
    steps = ((legs.max() else 0.0) * F64(legs.size) / stride).ceil().to_int() else panic("too long")
    for step in 1..=steps { points.push(along(controls, F64(step) / F64(steps))) }
    at += numbers.size + 1
  }

  points
}

fn strokes_in(tab: BrowserTab) -> List<Stroke> {
  List.filled_by(tab.count(css(".descent")), index => {
    selector = "path.descent:nth-of-type({index + 1})"
    Stroke {
      points: points_on(attribute_of(tab, selector, "d")),
      is_marked: attribute_of(tab, selector, "class").contains("traced"),
    }
  })
}

fn Card.is_within(self, gap: F64, point: Point) -> Bool {
  -gap <= point.0 - @box.x <= @box.width + gap and -gap <= point.1 - @box.y <= @box.height + gap
}

// The dogs that a line has no visible gap from, in the order that it meets them.
fn Stroke.story(self, cards: [Card]) -> Text {
  met = @points.filter_map(point => cards.find_where(card => card.is_within(visible_gap, point)))
  Set.of(met).keys().map(id => cards[id].name).join(" > ")
}

fn stories(tab: BrowserTab, only_marked: Bool = false) -> List<Text> {
  cards = cards_in(tab)
  strokes = strokes_in(tab).filter(stroke => stroke.is_marked or not only_marked)
  strokes.map(stroke => stroke.story(cards)).sorted()
}

fn record_after_pairing(twin: Str, founder: Str) -> BrowserTab {
  tab = open_tab("/")
  pass_months(tab, 12)
  for step in ["Measure everyone", twin, "Refit to last measurement", "Pairing"] { tab.click(step) }
  for step in [twin, founder] {
    if tab.attribute(step, "aria-pressed") != "true" { tab.click(step) }
  }

  for step in ["Pair them", "Family record"] { tab.click(step) }
  tab
}

test "Mop's lines come from Pip and Spindle, and don't pass behind Button" {
  set_time_limit(2m)
  tab = record_after_pairing("Pip", "Spindle")
  tab.click("Mop in the tree")
  expect stories(tab, only_marked: true) == ["Pip > Mop", "Spindle > Mop"]
  expect stories(tab).filter(story => story.contains("Button") or story.contains("Bolster"))
    == ["Duchess > Button", "Marigold > Button"]
}

test "Bolster's lines lead to Trestle and Mop, and touch neither Pip nor Button" {
  set_time_limit(2m)
  tab = record_after_pairing("Button", "Bolster")
  tab.click("Bolster in the tree")
  expect stories(tab, only_marked: true) == ["Bolster > Mop", "Bolster > Trestle"]
}

fn cell_of(point: Point) -> (Int, Int) {
  (x, y) = ((point.0 / stride).floor().to_int(), (point.1 / stride).floor().to_int())
  (x else panic("off the page"), y else panic("off the page"))
}

// The pairs of lines that stay side by side for longer than it takes to cross.
fn companions(strokes: [Stroke]) -> Set<(Int, Int)> {
  var passing = Map<(Int, Int), Set<Int>>(), found = Set<(Int, Int)>()
  for index, stroke in strokes {
    for (x, y) in stroke.points.map(cell_of) {
      for i in 0..9 {
        _ = passing.get_or_insert((x + i % 3 - 1, y + i / 3 - 1), Set()).add(index)
      }
    }
  }

  for index, stroke in strokes {
    var met_at = Map<Int, Point>()
    for point in stroke.points {
      near = passing.get(cell_of(point)) else panic("it passes there itself")
      met_at.retain((other, _) => near.has(other))
      for other in near {
        since = met_at.get_or_insert(other, point)
        if distance(since, point) > 20.0 { _ = found.add((index, other)) }
      }
    }
  }

  found
}

fn expect_a_true_tree(kennel: Kennel, chosen: DogId) {
  (tab, dogs) = (record_of(kennel), kennel.dogs)
  tab.press_in("{dogs[chosen].name} in the tree", "enter")
  (cards, strokes) = (cards_in(tab), strokes_in(tab))
  expect cards.map(card => card.name) == dogs.map(dog => dog.name)
  for id, card in cards {
    expect not cards[..id].any(other => other.box.overlaps(card.box))
  }

  var descents = Map<Text, (DogId, DogId)>()
  for id, dog in dogs {
    parents = dog.parents else continue
    for parent in [parents.first, parents.second] {
      descents["{dogs[parent].name} > {dog.name}"] = (parent, id)
    }
  }

  told = strokes.map(stroke => stroke.story(cards))
  expect told.filter(story => not descents.has(story)) == []
  expect told.sorted() == descents.keys().sorted()

  ends = told.filter_map(story => copy descents.get(story))
  expect strokes.map(stroke => stroke.is_marked)
    == ends.map(((parent, puppy)) => parent == chosen or puppy == chosen)
  for (a, b) in companions(strokes) {
    (one, other) = (ends[a].1, ends[b].1)
    is_one_litter = one / 2 == other / 2 and dogs[one].parents == dogs[other].parents
    expect ends[a].0 == ends[b].0 or is_one_litter
  }
}

test "in any family, each line joins just a parent and its puppy, and runs with no stranger's" {
  set_time_limit(2m)
  seed = each(0..16)
  size = 8 + 4 * seed
  expect_a_true_tree(random_family(size, seed), seed * 7 % size)
}

test "the tree is true for a finished game, and for 48 dogs whose founders bred late" {
  set_time_limit(2m)
  expect_a_true_tree(if each(true, false) { finished_game() } else { family_of_48() }, 0)
}

test "the tree is true for a save that has had a twin taken out by hand" {
  var kennel = Kennel()
  raise_and_place_everyone(edit kennel, :regular)
  for mother in [1, 4, 0] { kennel.pair(mother, 3, Picks(), 0) }
  var save = json.parse(json.encode(kennel)).tree()
  _ = save.remove_at(["dogs", each("7", "11")])
  edited = json.decode<Kennel>(save.json())
  expect edited.dogs.size == 11
  expect_a_true_tree(edited, 3)
}
