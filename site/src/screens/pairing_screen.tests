import test_tabs { css, open_tab }
import ../testing/steps { pass_months }

with test_tabs

test "picks narrow the forecast and change the odds" {
  tab = open_tab("/")
  tab.click("Next month")
  tab.click("Pairing")
  expect tab.texts(css(".ranges"))
    == ["On regular meals: legs 22–58, back 44–60, ears 9–21, muzzle 6–39 cm."]

  // On hearty meals, the baker needs only a muzzle that stops late and legs that stop early.
  expect tab.texts(css(".odds .good")) == ["25% on hearty meals"]
  tab.click("Muzzle start at 0, from Marigold")
  tab.click("Muzzle stop at 12, from Spindle")
  expect tab.texts(css(".odds .good")) == ["50% on regular meals"]
  tab.click("Legs stop at 7, from Spindle")
  expect tab.texts(css(".odds li:last-child span")) == ["Benny Crumb", "100% on regular meals"]
  expect tab.texts(css(".ranges"))
    == ["On regular meals: legs 22–28, back 44–60, ears 9–21, muzzle 39 cm."]
}

test "there are three picks, which last through a look elsewhere but not a change of parent" {
  tab = open_tab("/")
  tab.click("Pairing")
  for pick in ["Legs start at 3", "Legs stop at 7", "Back start at 0"] {
    tab.click("{pick}, from Spindle")
  }

  expect tab.is_disabled("Muzzle stop at 12, from Spindle")
  tab.click("Legs stop at 12, from Marigold")
  tab.click("Back start by chance")
  tab.click("Kennel")
  tab.click("Pairing")
  expect tab.is_visible("1 pick left")
  expect tab.attribute(css(".genes .bar-legs"), "aria-label") == "Legs: from 3 until 12 months"
  tab.click("Duchess")
  expect tab.is_visible("Spindle × Duchess") and tab.is_visible("3 picks left")
}

test "twins are born with the picked genes, and then the kennel is full" {
  tab = open_tab("/")
  tab.click("Pairing")
  tab.click("Legs start at 3, from Spindle")
  tab.click("Legs stop at 12, from Marigold")
  tab.click("Pair them")
  expect tab.texts(css(".boarder .name"))[6..] == ["Trestle", "Mop"]
  expect tab.has_text(css(".bulletin"), "Trestle and Mop were born this month")
  expect tab.texts(css(".about")) == ["Newborn · Marigold × Spindle"]
  expect tab.attribute(css(".bar-legs"), "aria-label") == "Legs: from 3 until 12 months"
  tab.click("Pairing")
  expect tab.is_disabled("Pair them")
  expect tab.is_visible("Twins need two free beds. Find someone a home first.")
}

test "a grown puppy has to be measured and comfortable, and can't be paired with its parent" {
  tab = open_tab("/")
  pass_months(tab, 12)
  tab.click("Measure")
  tab.click("Pairing")
  expect tab.texts(css(".tile:disabled small")) == ["needs measuring", "bed or ramp is wrong"]
  for step in ["Kennel", "Refit to last measurement", "Pairing", "Spindle"] { tab.click(step) }
  expect tab.is_visible("kin of Marigold")
  expect tab.is_visible("Choose one more dog to see what their puppies might be like.")
  tab.click("Pip")
  expect tab.is_disabled("Pair them") and tab.is_visible("Those two are too closely related.")
}

test "tabbing back up the genes doesn't leave the focus behind the bar" {
  (tab, gene) = (open_tab("/"), "Legs stop at 7, from Spindle")
  tab.resize(740, 360)
  tab.click("Pairing")
  tab.focus("Start a new kennel")
  while not tab.is_focused(gene) { tab.press("shift+tab") }
  expect not tab.bounding_box(gene).overlaps(tab.bounding_box(css(".bar")))
}
