// A trial visit, which goes by the dog's actual body, and may end with it moving in.
import widgets/dialog
import widgets/toasts
import ../game
import ../rules/dog { Dog, DogId }
import ../rules/households { Household }
import ./household_card { HurdleLine }

data Trial { id: DogId, dog: Dog, household: Household }

var trial: Trial? = none

pub fn begin(id: DogId, household: Household) {
  @trial = Trial { id, dog: game.dogs[id], household }
}

fn end() { @trial = none }

fn move_in(visit: Trial) {
  end()
  if game.place(visit.id, visit.household.who) {
    toasts.show("{visit.dog.name} now lives with {visit.household.who.title()}.", kind: :success)
  }
}

pub view VisitDialog() {
  if @trial is some(visit) {
    <dialog.Dialog class="visit" aria-label="Trial visit" on.close={end()}>
      <Visit visit={visit}/>
    </dialog.Dialog>
  }
}

view Visit(visit: Trial) {
  live is_accepted = visit.household.accepts(visit.dog.body())

  <h2>"{visit.dog.name} visits {visit.household.who.title()}"</h2>
  <ul class="results">
    for i, hurdle in visit.household.hurdles key i {
      <HurdleLine hurdle={hurdle} body={visit.dog.body()}/>
    }
  </ul>
  <footer>
    <p class="caption" role="status">{verdict(visit)}</p>
    <button on.click={end()}>"Close"</button>
    if @is_accepted and not visit.dog.is_placed() {
      <button class="primary" on.click={move_in(visit)}>"Let {visit.dog.name} stay"</button>
    }
  </footer>
}

fn verdict(visit: Trial) -> Text {
  if visit.household.accepts(visit.dog.body()) {
    "{visit.dog.name} might have been made for the place."
  } else {
    "{visit.dog.name} is a very good dog, for some other house."
  }
}
