// A real save, and ways to change one as if by hand.
import json

// The game's first version wrote this, in its fourteenth month. Marigold (0) lives with a newcomer
// and Bolster (1) with Captain Okafor. Trestle (6) and Mop (7) are four months old.
pub const real_save: [u8] = embed "first_version_save.json"

// A path such as "dogs.1.name" says where the JSON value goes.
pub fn changed(save: [u8], path: Str, value: Str) -> Text {
  var tree = json.parse(save).tree()
  if not tree.put_at(path.split('.').list(), json.parse(value).tree()) { panic("no such path") }
  tree.json()
}

pub fn save_with(path: Str, value: Str) -> Text { changed(real_save, path, value) }
