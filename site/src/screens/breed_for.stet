// Choosing a resident to breed for, and seeing how a pair would do at their list.
import ../navigation
import ../rules/genes { Genes }
import ../rules/households { Household }
import ../rules/odds { chance_of_passing, odds }
import ./household_card { ListedItem }
import ./resident_choice { ResidentChoice }

pub view BreedFor() {
  <section class="sheet breed-for">
    <ResidentChoice
      id="breed-for"
      label="Breed for"
      chosen={navigation.breeding_for}
      on.choose={navigation.breed_for(value)}
    />
  </section>
}

// There are no outcomes until two dogs are chosen.
pub view WishList(household: Household, outcomes: [Genes]) {
  live diet = if outcomes.is_empty() { none } else { some(odds(household, outcomes).diet) }

  <div class="wish-list">
    <h3>"{household.who.title()}’s list"</h3>
    if @diet is some(diet) {
      <p>"Each puppy’s chance of passing, on {diet.name} meals"</p>
    }
    <ul>
      for i, hurdle in household.hurdles key i {
        <ListedItem hurdle={hurdle}>
          if @diet is some(diet) {
            percent = chance_of_passing(hurdle, outcomes, diet)
            <b class="percent" class.good={percent == 100} class.bad={percent == 0}>"{percent}%"</b>
          }
        </ListedItem>
      }
    </ul>
  </div>
}
