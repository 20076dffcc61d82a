import icons { Icon }
import widgets/toasts
import ./game
import ./rules/calendar { date_of }
import ./screens/kennel_screen { KennelScreen }

view Page() {
  <main>
    <header>
      <h1>"Legs That Kept Growing"</h1>
      <p>"Breed odd dogs. Find the household that each one was made for."</p>
    </header>
    <div class="bar">
      <span class="date">{date_of(game.kennel.month)}</span>
      <button class="primary" on.click={game.pass_month()}>
        "Next month" <Icon name={icons.arrow_right}/>
      </button>
    </div>
    <KennelScreen/>
    <toasts.ToastList/>
  </main>
}
