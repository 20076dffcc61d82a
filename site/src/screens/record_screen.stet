// The family record, which keeps every dog whether or not it has left.
import ../game
import ../rules/dog { DogId }
import ./family_tree { FamilyTree }
import ./record_page { RecordPage }
import ./register { Register }

pub view RecordScreen() {
  var chosen: DogId? = none

  // This is the youngest dog, unless one that's in the record has been chosen.
  live selected = min(@chosen else game.dogs.size, game.dogs.size - 1)

  fn turn_to(id: DogId) {
    @chosen = id
    Window.scroll_into_view("record-page")
  }

  <div class="record">
    <FamilyTree selected={@selected} on.select={@chosen = value}/>
    <RecordPage id={@selected}/>
  </div>
  <Register on.select={turn_to(value)}/>
}
