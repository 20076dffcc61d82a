// The field in which a dog is renamed. The rules for names are in rules/kennel/names.stet.
import icons { Icon }
import ../game
import ../rules/dog { DogId }
import ../rules/kennel { Draft, longest_name }

// Each keystroke is saved, so nothing is lost if another dog is chosen. While the field is blank or
// has another dog's name, the dog has the name that it had before the edit.
pub view NameField(id: DogId) {
  var draft: Draft? = none

  live shown = @draft?.typed else game.dogs[id].name
  live rival = game.kennel.rival_for(id, @shown)

  fn rename(typed: Str) {
    next = game.kennel.draft_name(id, typed, @draft)
    @draft = next
    if not next.is_held { game.edit_name(id, typed, next.old_name) }
  }

  fn finish() {
    if @draft.take() is some(last) and last.is_held {
      game.edit_name(id, last.typed, last.old_name)
    }
  }

  task finish_on_leaving {
    run while @draft is not none

    await Window.wait_for(["pagehide"])
    finish()
  }

  <div class="naming">
    <label class="name-field">
      <Icon name={icons.pencil}/>
      <input
        aria-label="Name"
        aria-describedby="name-taken"
        aria-invalid={@rival is not none}
        maxlength={longest_name}
        value={@shown}
        on.input={rename(value)}
        on.change={if @draft?.is_held == true { finish() }}
        on.blur={finish()}
      />
    </label>
    <div id="name-taken" class="name-taken" aria-live="polite">
      if @rival is some(rival) {
        <p class="bad">"There’s already a {game.dogs[rival].name} in the family record."</p>
      }
    </div>
  </div>
}
