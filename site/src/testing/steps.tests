// What a player does on the page, for the tests of any screen.
import json
import test_tabs { BrowserTab, becomes_true, css, open_tab }
import ../rules/hurdles { Hurdle }
import ../rules/kennel { Kennel }
import ./browser_storage { store_kennel, store_save }
import ./edited_saves { save_with }
import ./kennels { bolster }

pub fn pass_months(tab: BrowserTab, months: Int) {
  for _ in 0..months { tab.click("Next month") }
}

pub fn pass_months_refitting(tab: BrowserTab, months: Int) {
  for _ in 0..months {
    for step in ["Next month", "Measure and refit everyone"] { tab.click(step) }
  }
}

// It's then August, year 1.
pub fn five_months_in() -> BrowserTab {
  tab = open_tab("/")
  pass_months_refitting(tab, 5)
  tab
}

pub fn mean(tab: BrowserTab, dog: Str, resident: Str) {
  for step in ["Kennel", dog] { tab.click(step) }
  tab.type("Meant for", resident)
}

// Marigold and Bolster have twins that are sure to be grown at six months.
pub fn pair_for_six_months(tab: BrowserTab) {
  for step in [
    "Pairing",
    "Spindle",
    "Bolster",
    "Legs stop at 5, from Bolster",
    "Muzzle stop at 6, from Bolster",
    "Back stop at 5, from Marigold",
    "Pair them",
  ] {
    tab.click(step)
  }
}

// Marigold and Spindle have twins that are sure to grow for the whole year.
pub fn pair_for_twelve_months(tab: BrowserTab) {
  for step in ["Pairing", "Legs stop at 12, from Marigold", "Pair them"] { tab.click(step) }
}

pub fn begin_visit(tab: BrowserTab, dog: Str, host: Str) {
  for step in ["Town", dog, "Visit {host} with {dog}"] { tab.click(step) }
}

// Begins Duchess's visit to a newcomer, who lists this doorway, step and reach.
pub fn visit_with_duchess(tab: BrowserTab, hurdles: [Hurdle]) {
  store_save(tab, save_with("waiting.4.hurdles", json.encode(hurdles)))
  begin_visit(tab, "Duchess", "Mr Adeyemi")
}

// Plays a visit up to the moment that settles this scene, which is counted from 0.
pub fn wait_for_crux(tab: BrowserTab, scene: Int) {
  expect becomes_true(30s, () => tab.count(css(".results .reading")) == scene + 1)
}

pub fn skip_to_verdict(tab: BrowserTab, dog: Str, host: Str) {
  begin_visit(tab, dog, host)
  tab.click("Skip")
}

pub fn place(tab: BrowserTab, dog: Str, host: Str) {
  skip_to_verdict(tab, dog, host)
  tab.click("Let {dog} stay")
}

pub fn give_bolster_to_the_captain(tab: BrowserTab) { place(tab, "Bolster", "Captain Okafor") }

// Another tab does that, and this one doesn't hear.
pub fn give_bolster_away_unheard(tab: BrowserTab) {
  var kennel = Kennel()
  kennel.place(bolster, :resident(:bargee))
  store_kennel(tab, kennel, is_heard: false)
}

pub fn record_of(kennel: Kennel, window: (Int, Int) = (1280, 800)) -> BrowserTab {
  tab = open_tab("/")
  tab.resize(window.0, window.1)
  store_kennel(tab, kennel)
  tab.click("Family record")
  tab
}

pub fn start_again(tab: BrowserTab) {
  for step in ["Start a new kennel", "Start again"] { tab.click(step) }
}
