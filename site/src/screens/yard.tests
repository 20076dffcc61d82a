import test_tabs { css, open_tab, wait }

test "a puppy is drawn stretching to its actual size, measured or not" with test_tabs {
  (tab, torso) = (open_tab("/"), css(".boarder[aria-label=Pip] .torso"))
  expect tab.attribute(torso, "transform") == "matrix(1 0 0 1 0 -4)"
  for _ in 0..3 { tab.click("Next month") }
  expect tab.attribute(torso, "transform") != "matrix(1 0 0 1 0 -22)"
  wait(1s)
  expect tab.attribute(torso, "transform") == "matrix(1 0 0 1 0 -22)"

  // A back of 28 cm is straight for all but its two rounded ends.
  expect (tab.attribute(torso, "d") else "").starts_with("M -7 -14 H -21 ")
}
