// Choosing a resident to breed for, the pairs to try for them, and how one would do at their list.
import ../game
import ../navigation
import ../rules/dog { DogId }
import ../rules/genes { Genes }
import ../rules/households { Household }
import ../rules/odds { chance_of_passing, odds }
import ../rules/suggestions { Promise, suggestions }
import ./hurdle_lines { ListedItem }
import ./resident_choice { ResidentChoice }

pub view BreedFor(parents: [DogId], on.choose: List<DogId>) {
  <section class="sheet breed-for">
    <ResidentChoice
      id="breed-for"
      label="Breed for"
      chosen={navigation.breeding_for}
      on.choose={navigation.breed_for(value)}
    />
    if navigation.home_bred_for is some(household) {
      <Suggestions household={household} parents={parents} on.choose={on.choose(value)}/>
    } else {
      <p class="hint">"Choose a resident to see their list, and which pairs to try."</p>
    }
  </section>
}

view Suggestions(household: Household, parents: [DogId], on.choose: List<DogId>) {
  live pairs = suggestions(game.dogs, household)

  <div class="suggestions" role="group" aria-label="Suggested pairs">
    <p role="status">
      match @pairs.first()?.promise {
        some(:up_to(_)) => "Worth a try, if you can find the right picks:"
        some(:misses_by(_)) => "No pair has a chance. These come nearest:"
        none => "No dogs can be paired just now."
      }
    </p>
    for pair in @pairs key "{pair.first} {pair.second}" {
      <button
        class="plain tile"
        aria-pressed={parents.has(pair.first) and parents.has(pair.second)}
        on.click={on.choose([pair.first, pair.second])}
      >
        <b>"{game.dogs[pair.first].name} × {game.dogs[pair.second].name}"</b>
        <small>" {words(pair.promise)}"</small>
      </button>
    }
  </div>
}

fn words(promise: Promise) -> Text {
  match promise {
    :up_to(percent) => "up to {percent}%"
    :misses_by(cm) => "misses by {cm} cm"
  }
}

// There are no outcomes until two dogs are chosen.
pub view WishList(household: Household, outcomes: [Genes]) {
  live overall = if outcomes.is_empty() { none } else { some(odds(household, outcomes)) }

  <div class="wish-list">
    <h3>"{household.who.title()}’s list"</h3>
    if @overall is some(overall) {
      <p>
        "On {overall.diet.name} meals, each puppy’s chance of passing it all is {overall.percent}%."
      </p>
    }
    <ul>
      for i, hurdle in household.hurdles key i {
        <ListedItem hurdle={hurdle}>
          if @overall is some(overall) {
            percent = chance_of_passing(hurdle, outcomes, overall.diet)
            <b class="percent" class.good={percent == 100} class.bad={percent == 0}>"{percent}%"</b>
          }
        </ListedItem>
      }
    </ul>
  </div>
}
