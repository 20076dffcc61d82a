import test_tabs { BrowserTab, css, open_tab }
import ../testing/steps {
  five_months_in, mean, pair_for_six_months, pair_for_twelve_months, pass_months,
  pass_months_refitting,
}

with test_tabs

fn bones(tab: BrowserTab) -> List<Text> { tab.texts(css(".bones dd")) }
fn chances(tab: BrowserTab) -> List<Text> { tab.texts(css(".chances dd")) }

test "a puppy's forecast follows its meals, and it has chances once it's meant for somebody" {
  tab = open_tab("/")
  expect bones(tab) == ["34–76", "36–60", "9–41", "18"] and tab.count(css(".chances")) == 0
  mean(tab, "Pip", "Mr Longfellow")
  expect tab.texts(css(".chances dt")) == ["Light meals", "Regular meals", "Hearty meals"]
  expect chances(tab) == ["0%", "50%", "50%"]
  tab.click("Light")
  expect bones(tab) == ["29–64", "32–50", "8–32", "13"] and chances(tab) == ["0%", "50%", "50%"]
}

test "a forecast widens until the puppy is measured, warns of discomfort, and comes true" {
  tab = open_tab("/")
  mean(tab, "Pip", "Mr Longfellow")
  pass_months(tab, 3)
  expect bones(tab) == ["31–79", "36–62", "9–41", "15–21"]
  expect tab.texts(css(".chances")) == ["Measure Pip to see the chance of suiting Mr Longfellow."]
  tab.click("Measure")
  expect bones(tab) == ["34–76", "44–60", "13–41", "18"] and chances(tab) == ["0%", "50%", "50%"]
  expect tab.count(css(".terms .bad")) == 0

  pass_months(tab, 2)
  expect tab.has_text(css(".terms .bad"), "Pip is uncomfortable")
  tab.click("Measure and refit everyone")
  expect tab.texts(css(".fit")) == ["72 cm, just right", "49 cm, just right"]
  expect bones(tab) == ["75", "42", "12", "17"] and chances(tab) == ["100%", "100%", "100%"]

  pass_months(tab, 7)
  tab.click("Measure")
  expect tab.texts(css(".taped")) == ["75 cm", "42 cm", "12 cm", "17 cm"]
  expect tab.count(css(".forecast, .chances")) == 0
}

fn due(tab: BrowserTab, dog: Str) -> Text {
  tab.click(dog)
  tab.texts(css(".due")).join("")
}

test "a forecast counts down to the month in which the puppy is grown" {
  tab = five_months_in()
  for dog in ["Pip", "Button"] {
    expect due(tab, dog) == "Grown in March, year 2, in 7 months."
  }

  expect due(tab, "Marigold") == ""
  pass_months_refitting(tab, 6)
  expect due(tab, "Pip") == "Grown in March, year 2, in 1 month."
  pass_months_refitting(tab, 1)
  expect tab.texts(css(".date")) == ["March, year 2"] and tab.count(css(".forecast")) == 0
}

test "twins whose parts all stop early are grown before an older puppy" {
  tab = five_months_in()
  pair_for_six_months(tab)
  for _ in 0..2 {
    for twin in ["Trestle", "Mop"] {
      expect due(tab, twin) == "Grown in February, year 2, in 6 months."
    }

    tab.reload()
  }

  pass_months_refitting(tab, 5)
  expect due(tab, "Mop") == "Grown in February, year 2, in 1 month."
  pass_months_refitting(tab, 1)
  expect tab.texts(css(".date")) == ["February, year 2"]
  expect due(tab, "Trestle") == "" and due(tab, "Mop") == ""
  expect due(tab, "Pip") == "Grown in March, year 2, in 1 month."
}

test "one late stop settles the date, and the wait counts from this month and not from the tape" {
  tab = five_months_in()
  pair_for_twelve_months(tab)
  for twin in ["Trestle", "Mop"] {
    expect due(tab, twin) == "Grown in August, year 2, in 12 months."
  }

  pass_months(tab, 3)
  for twin in ["Trestle", "Mop"] {
    expect due(tab, twin) == "Grown in August, year 2, in 9 months."
  }

  expect due(tab, "Pip") == "Grown in March, year 2, in 4 months."
}

test "meals and beds make no difference to the date" {
  tab = five_months_in()
  for (meals, legs) in [("Light", "69"), ("Hearty", "83")] {
    tab.click(meals)
    expect bones(tab)[0] == legs and due(tab, "Pip") == "Grown in March, year 2, in 7 months."
  }

  tab.type("Bed", "20")
  expect tab.has_text(css(".terms .bad"), "Pip is uncomfortable")
  expect due(tab, "Pip") == "Grown in March, year 2, in 7 months."
  pass_months(tab, 6)
  expect due(tab, "Pip") == "Grown in March, year 2, in 1 month."
  tab.click("Next month")
  expect tab.has_text(css(".bulletin"), "Pip has stopped growing.") and due(tab, "Pip") == ""
}

test "the date is a range until the chart settles it" {
  tab = open_tab("/")
  expect due(tab, "Pip") == "Grown between August, year 1 and March, year 2, in 5–12 months."
  pass_months(tab, 5)
  expect due(tab, "Pip") == "Grown between October, year 1 and March, year 2, in 2–7 months."
  tab.click("Measure")
  expect due(tab, "Pip") == "Grown in March, year 2, in 7 months."
}
