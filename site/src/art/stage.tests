// These measure a visit's picture in Chromium, so they compare the dog with the prop that's really
// drawn. Duchess is 60 cm tall, with a back of 52 cm and ears that end 19 cm from the ground.
import json
import test_tabs { BrowserTab, css, open_tab }
import ../rules/households { home_of }
import ../rules/hurdles { Fixture }
import ../rules/kennel { Kennel }
import ../testing/browser_storage { store_save }
import ../testing/edited_saves { changed }
import ../testing/kennels { grown_kennel }
import ../testing/steps { begin_visit, visit_with_duchess, wait_for_crux }

with test_tabs

// Plays Duchess's visit to a newcomer, up to the moment that settles this hurdle.
fn watch_duchess_try(hurdle: Hurdle) -> BrowserTab {
  var hurdles: List<Hurdle> = [
    Hurdle { fixture: :lift, cm: 60 },
    Hurdle { fixture: :stairs, cm: 60 },
    Hurdle { fixture: :jar, cm: 60 },
  ]
  scene = Int(hurdle.fixture.kind)
  hurdles[scene] = hurdle

  tab = open_tab("/")
  tab.set_frame_rate(5)
  visit_with_duchess(tab, hurdles)
  wait_for_crux(tab, scene)
  tab
}

fn watch(tab: BrowserTab, dog: Str, host: Str, scene: Int) {
  tab.set_frame_rate(5)
  begin_visit(tab, dog, host)
  wait_for_crux(tab, scene)
}

// A part's edges, in centimetres past the hurdle's edge and above the ground.
data Edges { left: F64, right: F64, bottom: F64, top: F64 }

// The grass or the floor runs from -900 to 900 cm, and its top is at 4 cm. That gives the scale.
fn measure(tab: BrowserTab, selector: Str) -> List<Edges> {
  floor = tab.bounding_box(css(".stage :is(rect.grass, .boards)"))
  scale = floor.width / 1800.0
  (edge, ground) = (floor.x + 900.0 * scale, floor.y + 4.0 * scale)
  tab.bounding_boxes(css(".stage {selector}")).map(box => Edges {
    left: (box.x - edge) / scale,
    right: (box.x + box.width - edge) / scale,
    bottom: (ground - box.y - box.height) / scale,
    top: (ground - box.y) / scale,
  })
}

fn Edges.touches(self, other: Edges) -> Bool {
  across = max(@left - other.right, other.left - @right)
  max(across, max(@bottom - other.top, other.bottom - @top)) < 0.4
}

// Sizes are whole centimetres, so this tells any two of them apart.
fn is_about(drawn: F64, cm: Int) -> Bool { (drawn - F64(cm)).abs() < 0.4 }

fn is_happy(tab: BrowserTab) -> Bool { tab.count(css(".stage .heart")) == 1 }

test "the front paws are drawn on the far bank, or else in the water" {
  (cm, fits) = each((52, true), (53, false))
  tab = watch_duchess_try(Hurdle { fixture: :gap, cm })
  (water, legs) = (measure(tab, ".water")[0], measure(tab, ".leg.near"))
  expect is_about(water.left, 0) and is_about(water.right, cm)
  expect legs[0].left < water.left and legs[0].bottom > 0.0
  expect (legs[1].right > water.right) == fits and (legs[1].bottom > 0.0) == fits
  expect is_happy(tab) == fits
}

test "the walker's hand is drawn on the dog's head, or else above it" {
  (cm, fits) = each((60, true), (61, false))
  tab = watch_duchess_try(Hurdle { fixture: :hand, cm })

  // A tilted skull has a loose box, so this goes by the neck, which ends 8 cm below its crown.
  (hand, neck) = (measure(tab, ".hand")[0], measure(tab, ".neck")[0])
  expect is_about(hand.bottom, cm) and is_about(neck.top + 8.0, 60)
  expect hand.left < neck.right < hand.right
  expect is_happy(tab) == fits
}

test "the nettles are drawn up to the ear, or else past its tip" {
  (cm, fits) = each((19, true), (20, false))
  tab = watch_duchess_try(Hurdle { fixture: :nettles, cm })
  ear = measure(tab, ".ear")[0]
  under_ear = measure(tab, ".leaf").filter(leaf => leaf.left < ear.right and ear.left < leaf.right)
  expect under_ear.map(leaf => leaf.top).max() is some(top) and is_about(top, cm)
  expect is_about(ear.bottom, 19) and is_happy(tab) == fits
}

test "the dust is drawn swept ahead of the ear, or else left lying below it" {
  (cm, fits) = each((19, true), (18, false))
  tab = watch_duchess_try(Hurdle { fixture: :dust, cm })
  (ear, dust) = (measure(tab, ".ear")[0], measure(tab, ".fluff"))
  expect dust.size == 8 and dust.all(fluff => is_about(fluff.top, cm))
  expect dust.any(fluff => fluff.left < ear.right and ear.left < fluff.right)
  expect dust.all(fluff => fluff.right > ear.right) == fits
  expect is_about(ear.bottom, 19) and is_happy(tab) == fits
}

// The grown kennel, with The Great Zofia waiting in Miss Pym's place.
fn with_zofia_waiting() -> BrowserTab {
  (tab, zofia) = (open_tab("/"), json.encode(home_of(:stilt_walker, 12)))
  store_save(tab, changed(json.encode(grown_kennel()), "waiting.2", zofia))
  tab
}

fn is_eating(tab: BrowserTab) -> Bool { measure(tab, ".nose")[0].touches(measure(tab, ".food")[0]) }

// The rope runs down from the bell to the end of its handle.
fn is_at_the_rope(tab: BrowserTab) -> Bool {
  (bell, handle) = (measure(tab, ".prop .brass")[0], measure(tab, ".prop .paint")[0])
  measure(tab, ".nose")[0].touches(Edges { ..handle, top: bell.bottom })
}

fn is_patted(tab: BrowserTab) -> Bool {
  (hand, neck) = (measure(tab, ".hand")[0], measure(tab, ".neck")[0])
  (hand.bottom - neck.top - 8.0).abs() < 0.4 and hand.left < neck.right < hand.right
}

test "whatever hangs or stands at a listed height is touched just when there's a tick" {
  set_time_limit(2m)
  (fixture, spare) = (each(Fixture.bowl, :bell, :hand), each(-1, 0, 55))
  size = Kennel().dogs[2].body().measure(fixture.measure)
  cm = if fixture.bound is :at_most { size + spare } else { size - spare }
  tab = watch_duchess_try(Hurdle { fixture, cm })
  is_touched = match fixture {
    :bowl => is_eating(tab)
    :bell => is_at_the_rope(tab)
    else => is_patted(tab)
  }

  expect is_touched == (spare >= 0) and is_happy(tab) == is_touched
  expect tab.texts(css(".results .reading"))[2].ends_with("passes") == is_touched
}

test "a dog that climbs to dinner is drawn standing on the ramp" {
  set_time_limit(2m)
  tab = watch_duchess_try(Hurdle { fixture: :bowl, cm: 75 })
  (ramp, legs) = (measure(tab, ".ramp")[0], measure(tab, ".leg.near"))
  expect is_about(ramp.bottom, 0) and is_about(ramp.top, 31)
  expect legs.all(leg => is_about(leg.bottom - 2.4, 31) and leg.right < ramp.right)

  // It rises 1 cm in every 2.
  expect legs.all(leg => leg.left > ramp.left + 62.0)
}

test "Button gets to the food on Zofia's stand, and is still turned down" {
  set_time_limit(2m)
  tab = with_zofia_waiting()
  tab.set_reduced_motion(each(false, true))
  watch(tab, "Button", "The Great Zofia", 2)
  expect is_eating(tab) and is_happy(tab)
  expect tab.texts(css(".caption")) == ["Button climbs up to dinner. 60 cm to spare."]
  expect tab.texts(css(".results .reading")) == ["36 cm fails", "36 cm fails", "0 cm passes"]
  tab.click("Skip")
  expect tab.is_visible("Button is a very good dog, for some other house.")
}

test "Pip gets down to Zofia's bowl, but not to Captain Okafor's" {
  set_time_limit(2m)
  (host, caption, eats) = each(
    ("The Great Zofia", "Pip gets all the way down to dinner. 14 cm to spare.", true),
    ("Captain Okafor", "Pip can see dinner, a long way below. Out by 38 cm.", false),
  )
  tab = with_zofia_waiting()
  watch(tab, "Pip", host, 2)
  expect tab.texts(css(".caption")) == [caption] and is_eating(tab) == eats
  expect (measure(tab, ".nose")[0].bottom > measure(tab, ".food")[0].top) == not eats
}
