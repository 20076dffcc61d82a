// The family record as a table, to sort and search.
import fields
import extra/data_table { DataTable, column }
import ../game
import ../rules/dog { DogId }
import ./dog_words { descent }

pub data Entry {
  id: DogId,
  name: Text,
  parents: Text,
  legs: Int,
  back: Int,
  ears: Int,
  muzzle: Int,
  home: Text,
}

pub Entry is fields.Fields

fn entry_for(id: DogId) -> Entry {
  dog = game.dogs[id]
  body = dog.taped()
  Entry {
    id,
    name: dog.name,
    parents: descent(dog),
    legs: body.legs,
    back: body.back,
    ears: body.ears,
    muzzle: body.muzzle,
    home: dog.home.map(home => home.household.who.title()) else "The kennel",
  }
}

pub view Register(on.select: DogId) {
  live entries = List.filled_by(game.dogs.size, id => entry_for(id))
  live columns = [
    column("name", "Name"), column("parents", "Parents"), column("legs", "Legs (cm)"),
    column("back", "Back (cm)"), column("ears", "Ears (cm)"), column("muzzle", "Muzzle (cm)"),
    column("home", "Home"),
  ]
  live table = data_table.table(@entries, entry => "{entry.id}", @columns)

  <section class="sheet stack">
    <h3>"Every dog, as last measured"</h3>
    <DataTable table={@table} label="Dogs">
      view cell(entry, field) {
        match field {
          "name" => <button class="link" on.click={on.select(entry.id)}>{entry.name}</button>
          else => "{@table.cell_text(entry, field)}"
        }
      }
    </DataTable>
  </section>
}
