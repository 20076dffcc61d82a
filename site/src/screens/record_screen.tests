import test_tabs { BoundingBox, BrowserTab, css, open_tab, wait }
import ../rules/families { family_of_48 }
import ./family_tree { record_of }

with test_tabs

test "a placed dog is still in the family record after a reload" {
  tab = open_tab("/")
  for step in ["Next month", "Town", "Bolster", "Visit Captain Okafor", "Skip"] { tab.click(step) }
  for step in ["Let Bolster stay", "Next month"] { tab.click(step) }
  tab.reload()
  tab.click("Family record")
  expect tab.count(css(".relative")) == 6 and tab.texts(css(".relative.placed")) == ["Bolster"]
  tab.click("Bolster in the tree")
  expect tab.texts(css(".lives")) == ["Has lived with Captain Okafor since April, year 1."]
  expect tab.texts(css(".taped")) == ["16 cm", "84 cm", "25 cm", "12 cm"]
  expect tab.texts(css(".page text")) == ["birth", "6 months", "12 months"]
  tab.click("Call round")
  expect tab.is_visible("Bolster, at home with Captain Okafor")
}

test "the record says which parent gave each gene, once that's known" {
  tab = open_tab("/")
  for _ in 0..3 { tab.click("Next month") }
  for step in ["Measure", "Family record", "Pip in the tree"] { tab.click(step) }
  expect tab.count(css(".descent")) == 4 and tab.count(css(".descent.traced")) == 2
  expect tab.texts(css(".born")) == ["Marigold × Duchess · born March, year 1"]
  expect tab.texts(css(".provenance li")) == [
    "Legs: start from Duchess, stop not known yet",
    "Back: start from Marigold, stop not known yet",
    "Ears: start from Marigold, stop not known yet",
    "Muzzle: start from Marigold, stop as in both parents",
  ]
}

test "the register lists every dog, and a sorted row opens the right page" {
  tab = open_tab("/")
  for step in ["Town", "Bolster", "Visit Captain Okafor", "Skip", "Let Bolster stay"] {
    tab.click(step)
  }

  for step in ["Next month", "Family record"] { tab.click(step) }
  rows = tab.texts(css("tbody :is(th, td)")).chunks(7).map(cells => cells.join(", "))
  expect rows[1] == "Bolster, Founder, 16, 84, 25, 12, Captain Okafor"
  expect rows[4] == "Pip, Marigold × Duchess, 4, 20, 5, 3, The kennel"

  tab.click(css("th button", text: "Ears (cm)"))
  expect tab.texts(css("tbody button"))
    == ["Pip", "Button", "Marigold", "Spindle", "Bolster", "Duchess"]
  tab.click("Spindle")
  expect tab.texts(css(".page h2")) == ["Spindle"]
}

// The names are 13 units high, on cards that are 124 wide.
fn name_size(tab: BrowserTab) -> F64 {
  cards = tab.bounding_boxes(css(".relative > rect")).map(box => box.width * 13.0 / 124.0)
  names = tab.bounding_boxes(css(".relative > text")).map(box => box.height)
  (cards + names).min() else panic("the tree has dogs")
}

// Counts the dogs that are wholly in the frame, and clear of its buttons.
fn count_in_sight(tab: BrowserTab, selector: Str) -> Int {
  frame = tab.bounding_box(css(".zoomable-frame"))
  buttons = tab.bounding_boxes(css(".tree button"))
  tab.bounding_boxes(css(selector))
    .count(box => is_inside(box, frame) and not buttons.any(button => button.overlaps(box)))
}

fn is_inside(box: BoundingBox, frame: BoundingBox) -> Bool {
  frame.x <= box.x <= frame.x + frame.width - box.width
    and frame.y <= box.y <= frame.y + frame.height - box.height
}

test "a record of 48 dogs opens on the chosen one, with names that can be read" {
  set_time_limit(2m)
  tab = record_of(family_of_48(), window: (each(1280, 390, 320), 800))
  expect name_size(tab) >= 11.0 and count_in_sight(tab, ".relative.traced") == 1
  tab.click("Marigold")
  expect tab.texts(css(".relative.traced")) == ["Marigold"]
  expect name_size(tab) >= 11.0 and count_in_sight(tab, ".relative.traced") == 1
  tab.click("Show all")
  wait(1s)
  expect count_in_sight(tab, ".relative") == 48
}
