// Choosing two parents and some of their genes, and seeing what might come of it.
import icons { Icon }
import ../game
import ../navigation
import ../rules/dog { DogId }
import ../rules/genes { Part }
import ../rules/notebook { timing }
import ../rules/odds { Plan }
import ../rules/pairing { Picks, are_close_kin, most_picks, why_not_a_parent }
import ./breed_for { BreedFor, WishList }
import ./dog_row { DogRow, DogTile }
import ./gene_board { GeneBoard }
import ./growth_chart { GrowthBar }
import ./prospects { Prospects }

const first_couple: List<DogId> = [0, 3]

// These outlast the screen, so that a half-made plan survives a look at the town.
var couple = first_couple
var picks = Picks()

task forget_plan {
  restart on game.stamp

  start_plan(first_couple)
}

fn start_plan(dogs: [DogId]) {
  @couple = dogs
  @picks = Picks()
}

// If the save is cleared, a dog that was chosen may be gone, or be a puppy again.
live parents = @couple.filter(id => game.dogs.get(id)?.is_grown() == true)

// A third dog takes the place of the one that was chosen first.
fn toggle(id: DogId) {
  @couple = if @parents.has(id) { @parents.filter(other => other != id) } else { @parents + [id] }
  if @couple.size > 2 { _ = @couple.remove(0) }
  @picks = Picks()
}

fn have_litter(first: DogId, second: DogId) {
  puppy = game.pair(first, second, @picks, navigation.breeding_for) else return
  navigation.choose(puppy)
  navigation.go_to(:kennel)
}

pub view PairingScreen() {
  <BreedFor parents={@parents} on.choose={start_plan(value)}/>
  <p class="lead">
    "Choose two grown dogs. Those that have a home are happy to come back for the afternoon."
  </p>
  <DogRow aria-label="Possible parents">
    for id in reverse 0..game.dogs.size if game.dogs[id].is_grown() { <Candidate id={id}/> }
  </DogRow>
  if @parents is [first, second] {
    <Match first={first} second={second}/>
  } else {
    <p class="sheet blank">
      "Choose {if @parents.is_empty() { "two dogs" } else { "one more dog" }} to see what their puppies might be like."
    </p>
    if navigation.home_bred_for is some(household) {
      <section class="sheet unpaired"><WishList household={household} outcomes={[]}/></section>
    }
  }
}

view Candidate(id: DogId) {
  live dog = game.dogs[id]
  live problem = why_not_a_parent(@dog)

  <DogTile
    dog={@dog}
    is_chosen={@parents.has(id)}
    disabled={@problem is not none and not @parents.has(id)}
    on.click={toggle(id)}
  >
    <span class="bars">
      for part in Part.all {
        <GrowthBar part={part} timing={timing(game.dogs, id, part)}/>
      }
    </span>
    if @problem is some(problem) {
      <small class="bad">{problem.text}</small>
    } else if @parents.last() is some(mate)
        and not @parents.has(id)
        and are_close_kin(game.dogs, id, mate) {
      <small class="bad">"kin of {game.dogs[mate].name}"</small>
    } else {
      <small>
        if @dog.is_placed() { "has a home" } else { "in the kennel" }
      </small>
    }
  </DogTile>
}

view Match(first: DogId, second: DogId) {
  live plan = Plan { first: game.dogs[first].genes, second: game.dogs[second].genes, picks: @picks }
  live refusal = game.kennel.why_not_pair(first, second)

  <div class="match">
    <section class="sheet">
      <h2>"{game.dogs[first].name} × {game.dogs[second].name}"</h2>
      <p>
        "Each gene is an age in months, and comes from one parent. Pick up to {most_picks}, and a coin decides the rest. Try an early start from one with a late stop from the other."
      </p>
      <GeneBoard first={game.dogs[first]} second={game.dogs[second]} picks={edit @picks}/>
      <footer>
        <b class="picks-left">"{(most_picks - @picks.size).with_noun("pick", "picks")} left"</b>
        if @refusal is some(refusal) { <span class="bad" role="status">{refusal.text}</span> }
        <button
          class="primary"
          disabled={@refusal is not none}
          on.click={have_litter(first, second)}
        >
          <Icon name={icons.heart}/>"Pair them"
        </button>
      </footer>
    </section>
    <Prospects plan={@plan} looks={(game.dogs[first].looks, game.dogs[second].looks)}/>
  </div>
}
