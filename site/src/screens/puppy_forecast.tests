import test_tabs { BrowserTab, css, open_tab }
import ./resident_choice { mean }

with test_tabs

fn bones(tab: BrowserTab) -> List<Text> { tab.texts(css(".bones dd")) }
fn chances(tab: BrowserTab) -> List<Text> { tab.texts(css(".chances dd")) }

test "a puppy's forecast follows its meals, and it has chances once it's meant for somebody" {
  tab = open_tab("/")
  expect bones(tab) == ["34–76", "36–60", "9–41", "18"] and tab.count(css(".chances")) == 0
  mean(tab, "Pip", "Mr Longfellow")
  expect tab.texts(css(".chances dt")) == ["Light meals", "Regular meals", "Hearty meals"]
  expect chances(tab) == ["0%", "50%", "50%"]
  tab.click("Light")
  expect bones(tab) == ["29–64", "32–50", "8–32", "13"] and chances(tab) == ["0%", "50%", "50%"]
}

test "a forecast widens until the puppy is measured, warns of discomfort, and comes true" {
  tab = open_tab("/")
  mean(tab, "Pip", "Mr Longfellow")
  for _ in 0..3 { tab.click("Next month") }
  expect bones(tab) == ["31–79", "36–62", "9–41", "15–21"]
  expect tab.texts(css(".chances")) == ["Measure Pip to see the chance of suiting Mr Longfellow."]
  tab.click("Measure")
  expect bones(tab) == ["34–76", "44–60", "13–41", "18"] and chances(tab) == ["0%", "50%", "50%"]
  expect tab.count(css(".terms .bad")) == 0

  for _ in 0..2 { tab.click("Next month") }
  expect tab.has_text(css(".terms .bad"), "Pip is uncomfortable")
  tab.click("Measure and refit everyone")
  expect tab.texts(css(".fit")) == ["72 cm, just right", "49 cm, just right"]
  expect bones(tab) == ["75", "42", "12", "17"] and chances(tab) == ["100%", "100%", "100%"]

  for _ in 0..7 { tab.click("Next month") }
  tab.click("Measure")
  expect tab.texts(css(".taped")) == ["75 cm", "42 cm", "12 cm", "17 cm"]
  expect tab.count(css(".forecast, .chances")) == 0
}
