import icons { Icon }
import widgets/dialog
import widgets/tabs
import widgets/toasts
import ./game
import ./navigation { Screen }
import ./rules/calendar { date_of }
import ./rules/residents { Resident }
import ./screens/help { Help }
import ./screens/kennel_screen { KennelScreen }
import ./screens/pairing_screen { PairingScreen }
import ./screens/record_screen { RecordScreen }
import ./screens/town_screen { TownScreen }
import ./screens/visit { VisitDialog }

// The family record is only ever given up after a yes.
claim before game.start_again() { dialog.confirm returned true }

// No handler can go around that, since only a move also writes the save, and it keeps the record.
claim never uses Storage.set except [game.start_again, game.play]

action ask_to_start_again() {
  skip if running

  is_sure = await dialog.confirm(
    "Start a new kennel?",
    detail: "This one and its whole family record will be gone for good.",
    accept: "Start again",
    decline: "Keep playing",
    is_destructive: true,
  )
  if is_sure { game.start_again() }
}

view Page() {
  var is_helping = false

  <main>
    <header id="top">
      <h1>"Legs That Kept Growing"</h1>
      <p>"Breed odd dogs. Find the household that each one was made for."</p>
      <span class="score">
        <Icon name={icons.house}/>"{game.kennel.residents_suited()} of {Resident.all.size} homes"
      </span>
      <button class="link" on.click={@is_helping = true}>"How to play"</button>
    </header>
    <div class="bar">
      <tabs.Tabs
        id="screens"
        aria-label="Screens"
        items={Screen.all}
        selected={navigation.screen}
        on.select={navigation.go_to(value)}
      >
        view label(screen) { {screen.label} }
      </tabs.Tabs>
      <span class="date">{date_of(game.kennel.month)}</span>
      <button class="primary" on.click={game.pass_month()}>
        "Next month" <Icon name={icons.arrow_right}/>
      </button>
    </div>
    if game.is_save_unreadable {
      <p class="alert warning">
        "Your saved kennel couldn’t be read, so this is {if game.has_earlier_save { "an older" } else { "a new" }} one."
      </p>
    }
    <tabs.Panel id="screens" key={game.stamp}>
      match navigation.screen {
        :kennel => <KennelScreen/>
        :pairing => <PairingScreen/>
        :town => <TownScreen/>
        :record => <RecordScreen/>
      }
    </tabs.Panel>
    <footer>
      "Your kennel is saved in this browser."
      <button class="link" on.click={ask_to_start_again()}>"Start a new kennel"</button>
    </footer>
    if @is_helping { <Help on.close={@is_helping = false}/> }
    <VisitDialog/>
    <dialog.ConfirmDialog/>
    <toasts.ToastList/>
  </main>
}
