// Writing and reading the save in a tab's storage. The page hears a write as another tab's, unless
// `is_heard` is false.
import json
import test_tabs { BrowserTab }
import ../rules/kennel { Kennel }

// This isn't taken from game.stet, since a change to it there would lose every player's save.
const key = "kennel"

pub fn store_save(tab: BrowserTab, save: Str?, is_heard: Bool = true) {
  tab.store(:unsent, key, save, is_heard: is_heard)
}

pub fn stored_save(tab: BrowserTab) -> Text? { tab.stored(:unsent, key) }

pub fn store_kennel(tab: BrowserTab, kennel: Kennel, is_heard: Bool = true) {
  store_save(tab, json.encode(kennel), is_heard: is_heard)
}

pub fn stored_kennel(tab: BrowserTab) -> Kennel {
  json.decode<Kennel>(stored_save(tab) else panic("a move has been saved"))
}

// Earlier versions of the game saved in another area.
pub fn store_earlier_save(tab: BrowserTab, save: Str) { tab.store(:local, key, save) }
pub fn stored_earlier_save(tab: BrowserTab) -> Text? { tab.stored(:local, key) }
