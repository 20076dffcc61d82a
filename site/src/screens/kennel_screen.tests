import test_tabs { becomes_true, css, open_tab }
import ../testing/steps { pass_months_refitting, place }

with test_tabs

test "once every dog has a home, Town and the kennel say so, and the advice is to pair" {
  set_time_limit(2m)
  tab = open_tab("/")
  tab.set_frame_rate(4)
  pass_months_refitting(tab, 12)
  for dog in ["Marigold", "Bolster", "Duchess", "Spindle", "Pip", "Button"] {
    for step in ["Town", dog] { tab.click(step) }
    while tab.count(css(".household .primary")) == 0 { tab.click("Next month") }
    place(tab, dog, tab.texts(css(".household:has(.primary) h3"))[0])

    // The toast could cover the next dog's button.
    expect becomes_true(30s, () => tab.count(css(".toast")) == 0)
  }

  expect tab.is_visible("Every dog has a home. Pair two of them, and come back with a grown puppy.")
  tab.click("Kennel")
  expect tab.is_visible("The yard is very quiet. Every dog has a home.")
  expect tab.is_disabled("Measure everyone") and tab.is_disabled("Measure and refit everyone")
  expect tab.texts(css(".bulletin strong")) == ["There’s room for twins. Pair two dogs."]
}
