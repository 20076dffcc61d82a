// The twelve households of the town, in the order that they arrive.
import json { Json }
import ./hurdles { Fixture, Hurdle }

pub table Resident | title: Str        | place: Str {
  bargee           | "Captain Okafor"  | "The narrowboat"
  walker           | "Mr Longfellow"   | "Steeple View"
  cat_owner        | "Miss Pym"        | "Mouser’s Cottage"
  baker            | "Benny Crumb"     | "The bakery"
  porter           | "Madame Ito"      | "The Hotel Slender"
  lock_keeper      | "Old Wendell"     | "The lock house"
  librarian        | "Dr Anand"        | "The library"
  verger           | "Sister Agnes"    | "The belfry"
  plumber          | "Dot Spanner"     | "The waterworks"
  light_keeper     | "Keeper Maguire"  | "The lighthouse"
  stilt_walker     | "The Great Zofia" | "The big top"
  mayor            | "Mayor Plumtree"  | "The town hall"
}

pub Resident is Json

pub table request_of(resident: Resident) -> Str {
  :bargee       => "We lost the gangplank years ago, and the cabin was built for lying down in."
  :walker       => "I have walked other people’s dogs for thirty years, and never once been able to pat one."
  :cat_owner    => "The cat will share her flap, provided that the dog helps with the housework."
  :baker        => "There has been one biscuit at the bottom of that jar since my father’s day."
  :porter       => "Nine floors, one room each. The lift was meant for soup."
  :lock_keeper  => "I need a dog that can be on both sides of the canal at once."
  :librarian    => "The folios are up the steps, and a vacuum cleaner is out of the question."
  :verger       => "The bell rope snapped at Easter. Meals are plain, and served low."
  :plumber      => "Ideally, something the shape of a pipe."
  :light_keeper => "It’s all up, here. There is very little along."
  :stilt_walker => "I never take the stilts off, darling. Bring me something enormous."
  :mayor        => "The committee couldn’t agree on a dog, so it has asked for all of them."
}

table listed_by(resident: Resident) -> List<(Fixture, Int)> {
  :bargee       => [(:gap, 76), (:low_door, 48), (:bowl, 8)]
  :walker       => [(:low_door, 120), (:stairs, 45), (:hand, 94)]
  :cat_owner    => [(:stairs, 8), (:cat_flap, 39), (:dust, 4)]
  :baker        => [(:stairs, 15), (:low_door, 70), (:jar, 35)]
  :porter       => [(:stairs, 30), (:lift, 56), (:bell, 60)]
  :lock_keeper  => [(:nettles, 22), (:gap, 105), (:bowl, 10)]
  :librarian    => [(:low_door, 75), (:stairs, 30), (:dust, 2)]
  :verger       => [(:stairs, 40), (:bell, 124), (:bowl, 20)]
  :plumber      => [(:cat_flap, 44), (:gap, 90), (:jar, 30)]
  :light_keeper => [(:nettles, 70), (:stairs, 72), (:lift, 56)]
  :stilt_walker => [(:gap, 110), (:hand, 106), (:bowl, 60)]
  :mayor        => [(:gap, 100), (:stairs, 32), (:jar, 36), (:dust, 4)]
}

pub fn hurdles_of(resident: Resident) -> List<Hurdle> {
  listed_by(resident).map(((fixture, cm)) => Hurdle { fixture, cm })
}
