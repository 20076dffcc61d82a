import icons { Icon }
import widgets/tabs
import widgets/toasts
import ./game
import ./navigation { Screen }
import ./rules/calendar { date_of }
import ./rules/residents { Resident }
import ./screens/kennel_screen { KennelScreen }
import ./screens/pairing_screen { PairingScreen }
import ./screens/record_screen { RecordScreen }
import ./screens/town_screen { TownScreen }
import ./screens/visit { VisitDialog }

view Page() {
  <main>
    <header>
      <h1>"Legs That Kept Growing"</h1>
      <p>"Breed odd dogs. Find the household that each one was made for."</p>
      <span class="score">
        <Icon name={icons.house}/>"{game.kennel.residents_suited()} of {Resident.all.size} homes"
      </span>
    </header>
    <div class="bar">
      <tabs.Tabs
        id="screens"
        aria-label="Screens"
        items={Screen.all}
        selected={navigation.screen}
        on.select={navigation.go_to(value)}
      >
        view label(screen) { {screen.label} }
      </tabs.Tabs>
      <span class="date">{date_of(game.kennel.month)}</span>
      <button class="primary" on.click={game.pass_month()}>
        "Next month" <Icon name={icons.arrow_right}/>
      </button>
    </div>
    <tabs.Panel id="screens">
      match navigation.screen {
        :kennel => <KennelScreen/>
        :pairing => <PairingScreen/>
        :town => <TownScreen/>
        :record => <RecordScreen/>
      }
    </tabs.Panel>
    <VisitDialog/>
    <toasts.ToastList/>
  </main>
}
