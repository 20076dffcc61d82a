// The family record, which keeps every dog whether or not it has left.
import ../game
import ../rules/dog { DogId }
import ./family_tree { FamilyTree }
import ./record_page { RecordPage }
import ./register { Register }

pub view RecordScreen() {
  var chosen: DogId? = none
  var choices_made = 0

  // This is the youngest dog, unless one that's in the record has been chosen.
  live selected = min(@chosen else game.dogs.size, game.dogs.size - 1)

  fn choose(id: DogId) {
    @chosen = id
    @choices_made += 1
  }

  fn turn_to(id: DogId) {
    choose(id)
    Window.scroll_into_view("record-page")
  }

  <div class="record">
    <FamilyTree selected={@selected} choices_made={@choices_made} on.select={choose(value)}/>
    <RecordPage id={@selected}/>
  </div>
  <Register on.select={turn_to(value)}/>
}
