// A trial visit, which goes by the dog's actual body, and may end with it moving in.
import widgets/dialog
import widgets/toasts
import ../art/acts { attempt, greeting }
import ../art/stage { GreetingScene, HurdleScene }
import ../frames
import ../game
import ../rules/dog { Dog, DogId }
import ../rules/households { Household }
import ./captions { caption, verdict }
import ./hurdle_lines { HurdleLine }

data Trial { id: DogId, dog: Dog, household: Household }

var trial: Trial? = none

pub fn begin(id: DogId, household: Household) {
  @trial = Trial { id, dog: game.dogs[id], household }
}

// Plays a placed dog's visit again.
pub fn call_on(id: DogId) {
  if game.dogs[id].home is some(home) { begin(id, home.household) }
}

fn end() { @trial = none }

task end_with_the_kennel {
  restart on game.stamp

  end()
}

fn move_in(visit: Trial) {
  end()
  if game.place(visit.id, visit.household.who) {
    toasts.show("{visit.dog.name} now lives with {visit.household.who.title()}.", kind: :success)
  }
}

pub view VisitDialog() {
  if @trial is some(visit) {
    <dialog.Dialog class="visit" aria-label="Trial visit" on.close={end()}>
      <Visit visit={visit}/>
    </dialog.Dialog>
  }
}

// There's a scene for each hurdle, and then one for the verdict.
view Visit(visit: Trial) {
  var scene = 0
  var seconds = 0.0

  live dog = visit.dog
  live who = visit.household.who
  live hurdles = visit.household.hurdles
  live is_accepted = visit.household.accepts(@dog.body())
  live acts =
    @hurdles.map(hurdle => attempt(hurdle, @dog.body())) + [greeting(@dog.body(), @is_accepted)]
  live act = @acts[@scene]
  live is_past_crux = @seconds >= @act.crux

  action play_from(first: Int) {
    restart if running

    for next in first..@acts.size {
      @scene = next
      await frames.play(@act.seconds(), @act.crux, now => @seconds = now)
    }
  }

  task start { play_from(0) }

  <h2>"{@dog.name}{if @dog.is_placed() { ", at home with" } else { " visits" }} {@who.title()}"</h2>
  if @hurdles.get(@scene) is some(hurdle) {
    <HurdleScene key={@scene} dog={@dog} who={@who} hurdle={hurdle} act={@act} seconds={@seconds}/>
  } else {
    <GreetingScene dog={@dog} who={@who} is_accepted={@is_accepted} act={@act} seconds={@seconds}/>
  }
  <ul class="results">
    for i, hurdle in @hurdles key i {
      is_tried = i < @scene or (i == @scene and @is_past_crux)
      <HurdleLine hurdle={hurdle} body={if is_tried { @dog.body() } else { none }}/>
    }
  </ul>
  <footer>
    <p class="caption" role="status">
      match @hurdles.get(@scene) {
        some(hurdle) if @is_past_crux => "{caption(@dog, hurdle)}"
        some(hurdle) => "{hurdle.fixture.label}…"
        none => "{verdict(@dog, @is_accepted)}"
      }
    </p>
    is_over = @scene == @hurdles.size
    <div class="choices">
      // This appears to the left of the others, so that a press meant for them can't land on it.
      if is_over and @is_accepted and not @dog.is_placed() {
        <button class="primary" on.click={move_in(visit)}>"Let {@dog.name} stay"</button>
      }
      <button
        class="replay"
        autofocus
        on.click={play_from(if is_over { 0 } else { @hurdles.size })}
      >
        if is_over { "Watch again" } else { "Skip" }
      </button>
      <button on.click={end()}>"Close"</button>
    </div>
  </footer>
}
