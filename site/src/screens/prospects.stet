// How a litter might turn out, and which of the waiting residents it might suit.
import ../art/figure { Figure }
import ../art/pose { Pose, shape_of }
import ../game
import ../navigation
import ../rules/body { Body }
import ../rules/genes { Part }
import ../rules/looks { Looks }
import ../rules/odds { Odds, Plan, extremes, odds }
import ../rules/span { Span }
import ./breed_for { WishList }

pub view Prospects(plan: Plan, looks: (Looks, Looks)) {
  live outcomes = plan.outcomes()
  live range = extremes(@outcomes)
  live residents = game.kennel.waiting.filter(household => household.who is :resident(_))

  <section class="sheet">
    if navigation.home_bred_for is some(household) {
      <WishList household={household} outcomes={@outcomes}/>
    }
    <h3>"Somewhere between these two"</h3>
    (least, most) = (shape_of(@range.0), shape_of(@range.1))
    <svg
      viewBox="{-least.length() - 22.0} {-most.height() - 5.0} {least.length() + most.length() + 46.0} {most.height() + 8.0}"
      role="img"
      aria-label="The smallest and largest that a puppy could grow to be"
    >
      <Figure shape={least} looks={looks.0} pose={Pose { x: -least.nose() - 6.0 }}/>
      <Figure shape={most} looks={looks.1} pose={Pose { x: most.back + 16.0 }}/>
    </svg>
    <p class="ranges">"On regular meals: {bones_between(@range.0, @range.1)} cm."</p>
    if not @residents.is_empty() { <h3>"Each puppy’s chances, on one diet"</h3> }
    <ul class="odds">
      for household in @residents key household.who.title() {
        chance = odds(household, @outcomes)
        <li>
          <span>{household.who.title()}</span> <span class.good={chance.percent > 0}>
            {words(chance)}
          </span>
        </li>
      }
    </ul>
  </section>
}

fn bones_between(least: Body, most: Body) -> Text {
  ranges = Part.all.map(part => {
    span = Span { least: least.bone(part), most: most.bone(part) }
    "{part.name} {span.words()}"
  })

  ranges.join(", ")
}

fn words(chance: Odds) -> Text {
  if chance.percent == 0 { "0%" } else { "{chance.percent}% on {chance.diet.name} meals" }
}
