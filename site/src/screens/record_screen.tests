import test_tabs { BrowserTab, css, open_tab, wait }
import ../testing/boxes { is_inside }
import ../testing/browser_storage { store_kennel }
import ../testing/families { family_of_48, random_family }
import ../testing/steps { give_bolster_to_the_captain, pass_months, record_of }

with test_tabs

test "a placed dog is still in the family record after a reload" {
  tab = open_tab("/")
  tab.click("Next month")
  give_bolster_to_the_captain(tab)
  tab.click("Next month")
  tab.reload()
  tab.click("Family record")
  expect tab.count(css(".relative")) == 6 and tab.texts(css(".relative.placed")) == ["Bolster"]
  tab.click("Bolster in the tree")
  expect tab.texts(css(".lives")) == ["Has lived with Captain Okafor since April, year 1."]
  expect tab.texts(css(".taped")) == ["16 cm", "84 cm", "25 cm", "12 cm"]
  expect tab.texts(css(".page text")) == ["birth", "6 months", "12 months"]
  tab.click("Call round")
  expect tab.is_visible("Bolster, at home with Captain Okafor")
}

test "the record says which parent gave each gene, once that's known" {
  tab = open_tab("/")
  pass_months(tab, 3)
  for step in ["Measure", "Family record", "Pip in the tree"] { tab.click(step) }
  expect tab.count(css(".descent")) == 4 and tab.count(css(".descent.traced")) == 2
  expect tab.texts(css(".born")) == ["Marigold × Duchess · born March, year 1"]
  expect tab.texts(css(".provenance li")) == [
    "Legs: start from Duchess, stop not known yet",
    "Back: start from Marigold, stop not known yet",
    "Ears: start from Marigold, stop not known yet",
    "Muzzle: start from Marigold, stop as in both parents",
  ]
}

test "the register lists every dog, and a sorted row opens the right page" {
  tab = open_tab("/")
  give_bolster_to_the_captain(tab)
  for step in ["Next month", "Family record"] { tab.click(step) }
  rows = tab.texts(css("tbody :is(th, td)")).chunks(7).map(cells => cells.join(", "))
  expect rows[1] == "Bolster, Founder, 16, 84, 25, 12, Captain Okafor"
  expect rows[4] == "Pip, Marigold × Duchess, 4, 20, 5, 3, The kennel"

  tab.click(css("th button", text: "Ears (cm)"))
  expect tab.texts(css("tbody button"))
    == ["Pip", "Button", "Marigold", "Spindle", "Bolster", "Duchess"]
  tab.click("Spindle")
  expect tab.texts(css(".page h2")) == ["Spindle"]
}

test "the table's search finds a dog by its own name or a parent's" {
  tab = open_tab("/")
  tab.click("Family record")
  tab.type(css("input[type=search]"), "duchess")
  wait(1s)
  expect tab.texts(css("tbody button")) == ["Duchess", "Pip", "Button"]
}

test "a puppy's growing-up picture gains a figure at a time, up to three" {
  tab = open_tab("/")
  tab.click("Family record")
  expect tab.texts(css(".page :is(h2, text)")) == ["Button", "birth"]
  expect tab.count(css(".page .figure")) == 1
  pass_months(tab, 1)
  expect tab.texts(css(".page text")) == ["birth", "1 month"]
  pass_months(tab, 2)
  expect tab.texts(css(".page text")) == ["birth", "1 month", "3 months"]
  expect tab.count(css(".page .figure")) == 3
}

// The names are 13 units high, on cards that are 124 wide.
fn name_size(tab: BrowserTab) -> F64 {
  cards = tab.bounding_boxes(css(".relative > rect")).map(box => box.width * 13.0 / 124.0)
  names = tab.bounding_boxes(css(".relative > text")).map(box => box.height)
  (cards + names).min() else panic("the tree has dogs")
}

// Counts the dogs that are wholly in the frame, and clear of its buttons.
fn count_in_sight(tab: BrowserTab, selector: Str) -> Int {
  frame = tab.bounding_box(css(".zoomable-frame"))
  buttons = tab.bounding_boxes(css(".tree button"))
  tab.bounding_boxes(css(selector))
    .count(box => is_inside(box, frame) and not buttons.any(button => button.overlaps(box)))
}

fn expect_a_clear_view(tab: BrowserTab) {
  expect name_size(tab) >= 11.0 and count_in_sight(tab, ".relative.traced") == 1
  expect not tab.overflows_horizontally(css("html"))
}

test "a record of 48 dogs opens on the chosen one, with names that can be read" {
  set_time_limit(2m)
  tab = record_of(family_of_48(), window: (each(1280, 390, 320), 800))
  expect_a_clear_view(tab)
  tab.click("Marigold")
  expect tab.texts(css(".relative.traced")) == ["Marigold"]
  expect_a_clear_view(tab)
  tab.click("Show all")
  wait(1s)
  expect count_in_sight(tab, ".relative") == 48
}

test "any family can be read in any window, and the table brings back a dog that's out of sight" {
  set_time_limit(3m)
  kennel = random_family(each(6, 22, 120), 1)
  tab = record_of(kennel, window: each((320, 568), (740, 360), (900, 700), (1920, 1080)))
  expect_a_clear_view(tab)
  for name in ["Spindle", "Pip", "Pip"] {
    for key in ["+", "+", "+", "right", "right", "down"] {
      tab.press_in(css(".zoomable-frame"), key)
    }

    tab.click(name)
    expect_a_clear_view(tab)
  }

  tab.click("Show all")
  wait(1s)
  expect count_in_sight(tab, ".relative") == kennel.dogs.size
}

test "the tree can still be read when the window narrows, or another tab has bred more dogs" {
  set_time_limit(2m)
  tab = record_of(random_family(8, 1))
  store_kennel(tab, random_family(30, 1))
  wait(1s)
  expect_a_clear_view(tab)
  tab.resize(320, 568)
  wait(1s)
  expect_a_clear_view(tab)
}

test "the keyboard reaches every dog, and each is in sight while it has the focus" {
  set_time_limit(3m)
  (kennel, window) = (random_family(20, 1), each((320, 568), (740, 360)))
  tab = record_of(kennel, window: window)
  tab.focus(css(".zoomable-frame"))
  for id, dog in kennel.dogs {
    tab.press("tab")
    (focus, bar) = (tab.bounding_box(css(":focus")), tab.bounding_box(css(".bar")))
    expect count_in_sight(tab, ".relative:focus") == 1
    expect bar.y + bar.height <= focus.y and (focus.y + focus.height).floor() <= F64(window.1)
    tab.press(["enter", "space"][id % 2])
    expect tab.texts(css(".page h2")) == [dog.name]
  }
}

test "a mouse or a finger can drag the tree to a far dog, and choose it" {
  set_time_limit(3m)
  (tab, is_touch) = (record_of(family_of_48(), window: (390, 800)), each(false, true))
  frame = css(".zoomable-frame")
  for name in ["Marigold", "Viaduct", "Dumpling", "Noodle 2"] {
    dog = "{name} in the tree"
    for _ in 0..20 {
      (box, edge) = (tab.bounding_box(dog), tab.bounding_box(frame))
      if is_inside(box, edge) { break }
      x = 150.0 + (edge.x + 100.0 - box.x).clamp(-140.0, 200.0)
      y = 150.0 + (edge.y + 100.0 - box.y).clamp(-200.0, 200.0)
      if is_touch {
        tab.finger_down(frame, 150.0, 150.0)
        tab.finger_move(frame, x, y)
        wait(300ms)
        tab.finger_up()
      } else {
        tab.point_at(frame, 150.0, 150.0)
        tab.pointer_down()
        tab.point_at(frame, x, y)
        wait(300ms)
        tab.pointer_up()
      }
    }

    expect is_inside(tab.bounding_box(dog), tab.bounding_box(frame))
    if is_touch { tab.tap(dog) } else { tab.click(dog) }
    expect tab.texts(css(".page h2")) == [name]
    expect_a_clear_view(tab)
  }
}

test "the tree stays as it was zoomed when a month passes, or a dog that's in sight is chosen" {
  set_time_limit(2m)
  tab = record_of(random_family(22, 1), window: (390, 800))
  tab.click("Show all")
  wait(1s)
  for step in ["Next month", "Pip in the tree", "Marigold"] {
    tab.click(step)
    expect count_in_sight(tab, ".relative") == 22
  }
}
