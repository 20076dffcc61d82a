import test_tabs { css, open_tab }
import ../testing/steps { pass_months }

with test_tabs

test "each month's growth goes by that month's meals" {
  tab = open_tab("/")
  tab.click("Hearty")
  expect tab.is_visible("In each month that they grow: legs +7, back +10, ears +5, muzzle +4 cm.")
  tab.click("Next month")
  tab.click("Light")
  tab.click("Next month")
  tab.click("Measure")
  expect tab.texts(css(".taped")) == ["16 cm", "20 cm", "5 cm", "9 cm"]
}

test "an outgrown bed isn't mended by refitting it to an old measurement" {
  tab = open_tab("/")
  pass_months(tab, 5)
  expect tab.texts(css(".fit")) == ["35 cm, too short", "53 cm, just right"]
  expect tab.is_visible("Measure Pip, and refit the bed and ramp.")
  tab.click("Refit to last measurement")
  expect tab.texts(css(".fit"))[0] == "35 cm, too short"

  tab.click("Measure")
  tab.click("Refit to last measurement")
  expect tab.texts(css(".fit")) == ["72 cm, just right", "49 cm, just right"]
  expect tab.texts(css(".boarder small"))[4..] == ["7 months to go", "needs a refit"]
}

test "the sliders resize the furniture, and a wrong size spoils a puppy's appetite" {
  tab = open_tab("/")
  tab.type("Bed", "60")
  tab.type("Ramp", "100")
  expect tab.texts(css(".fit")) == ["60 cm, just right", "100 cm, too long"]
  expect tab.attribute(css(".basket"), "width") == "60"
  expect tab.attribute(css(".ramp"), "d") == "M 0 0 h 100 v -24 Z"
  tab.click("Hearty")
  tab.click("Next month")
  tab.click("Measure")
  expect tab.texts(css(".taped"))[0] == "9 cm"
}

test "measuring and refitting everyone refits only the uncomfortable, and keeps their meals" {
  tab = open_tab("/")
  for step in ["Next month", "Duchess", "Hearty"] { tab.click(step) }
  tab.type("Bed", "20")
  tab.click("Marigold")
  tab.type("Bed", "50")
  tab.click("Measure and refit everyone")
  expect tab.texts(css(".fit")) == ["50 cm, just right", "45 cm, just right"]
  tab.click("Duchess")
  expect tab.texts(css(".fit")) == ["82 cm, just right", "54 cm, just right"]
  expect tab.attribute("Hearty", "aria-pressed") == "true"
  for puppy in ["Pip", "Button"] {
    tab.click(puppy)
    expect tab.is_visible("Up to date")
    expect tab.texts(css(".fit")) == ["35 cm, just right", "53 cm, just right"]
  }
}

test "a card says what a wrong bed costs a grown dog or a puppy, and measuring doesn't mend it" {
  tab = open_tab("/")
  tab.click("Marigold")
  expect tab.texts(css(".about, .meal-note"))
    == ["2 years old · Founder", "Marigold is grown, so meals change nothing now."]
  tab.type("Bed", "20")
  expect tab.texts(css(".meal-note"))
    == ["Marigold is too uncomfortable to go on a visit, or to be paired."]
  tab.click("Pip")
  tab.type("Bed", "180")
  expect tab.texts(css(".meal-note"))
    == ["Pip is uncomfortable, and only eats a light meal whatever you serve."]

  tab.click("Measure everyone")
  expect tab.texts(css(".boarder small"))
    == ["needs a refit", "grown", "grown", "grown", "needs a refit", "5–12 months to go"]
  expect tab.texts(css(".bulletin strong")) == ["Measure Marigold, and refit the bed and ramp."]
}
