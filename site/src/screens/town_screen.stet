// The households that are waiting, each held up against one dog's last measurements, or its
// forecast if it's still growing.
import icons { Icon }
import ../game
import ../navigation
import ../rules/dog { DogId }
import ./dog_row { DogTile, FollowingRow }
import ./dog_words { condition, tape_note }
import ./finale { Finale }
import ./household_card { HouseholdCard }
import ./puppy_forecast { ForecastTerms }
import ./street { Street }

pub view TownScreen() {
  <Street/>
  if not (game.kennel.is_complete() and game.boarders.is_empty()) { <Households/> }
  if game.kennel.is_complete() { <Finale/> }
}

view Households() {
  if navigation.dog is some(id) {
    <p class="lead">"Who’s coming to town? A dog has to pass everything that a household lists."</p>
    <DogsOnLeads selected={id}/>
    if not game.dogs[id].is_measured() { <StaleNotice id={id}/> }
    if not game.dogs[id].is_grown() { <ForecastTerms id={id}/> }
  } else {
    <p class="lead">"Every dog has a home. Pair two of them, and come back with a grown puppy."</p>
  }
  <div class="households">
    for household in game.kennel.waiting key household.who.place() {
      <HouseholdCard household={household} visitor={navigation.dog}/>
    }
  </div>
  if game.kennel.waiting.is_empty() {
    <p class="sheet blank">
      "Nobody is looking just now. Raise an odd enough dog, and somebody will come."
    </p>
  }
}

view DogsOnLeads(selected: DogId) {
  <FollowingRow label="Dogs to take" dogs={game.boarders} chosen={selected}>
    for id in game.boarders {
      dog = game.dogs[id]
      <DogTile dog={dog} is_chosen={id == selected} on.click={navigation.choose(id)}>
        <small class.bad={not dog.is_comfortable()}>{condition(id)}</small>
      </DogTile>
    }
  </FollowingRow>
}

view StaleNotice(id: DogId) {
  live dog = game.dogs[id]

  <p class="stale">
    <span>
      "{tape_note(@dog)}. {@dog.name} may have grown "
      if @dog.is_grown() {
        "out of the figures below."
      } else {
        "since, so measuring could narrow the forecast."
      }
    </span>
    <button class="small" on.click={game.tend(id, :measure)}>
      <Icon name={icons.ruler}/>"Measure"
    </button>
  </p>
}
