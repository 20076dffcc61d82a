// How to play, with a diagram of the measurements that households go by.
import widgets/dialog
import ../art/figure { Figure }
import ../art/pose { Pose, shape_of }
import ../rules/body { Body, Measure }
import ../rules/formula { measure_formula }
import ../rules/looks { Looks }

const model = Body { legs: 46, back: 44, ears: 25, muzzle: 15 }

pub view Help(on.close) {
  <dialog.Dialog class="help" aria-label="How to play" on.close={on.close()}>
    <header>
      <h2>"Find a dog for each of the town’s twelve homes"</h2>
      <button on.click={on.close()}>"Close"</button>
    </header>
    <p>
      <b>"Pair. "</b>
      "Eight genes say when legs, back, ears and muzzle start and stop growing. Each comes from one parent, and you may pick three."
    </p>
    <p>
      <b>"Breed for. "</b>
      "Choose a resident on Pairing to see the chance at each thing that they list, and up to three pairs to try. “Up to” is the best that the right picks can give, and finding those is up to you. If no pair has a chance, you’re shown the nearest."
    </p>
    <p>
      <b>"Meant for. "</b>
      "Twins that you breed for somebody are meant for them, and start on the diet that the odds name. You can change that on any dog’s card. It’s only a reminder: any dog that passes may go to any home."
    </p>
    <p>
      <b>"Feed. "</b>
      "A month’s meals change only the parts that are growing in that month, so a well-timed diet can stretch one part and spare another."
    </p>
    <p>
      <b>"Measure. "</b>
      "That brings your figures up to date, and shows what will grow this month. Refit beds and ramps as you go, since an uncomfortable puppy eats lightly. “Measure and refit everyone” does both at once, and leaves comfortable beds and all meals alone."
    </p>
    <p>
      <b>"Forecast. "</b>
      "A puppy’s card shows how long each bone could end up, if it’s kept comfortable on the same meals, and Town shows what it will pass, might pass or will fail. Measuring narrows the ranges. If it’s meant for somebody, this month’s measurement also gives its chance on each diet."
      " The card also says when it will be grown, and the months to go are under its name, as a range while an unknown gene could still change them."
    </p>
    <p>
      <b>"Visit. "</b>
      "A household takes a grown dog only if it passes every doorway, step and reach. If nobody suits a dog, wait, and a newcomer will."
    </p>
    <div class="diagrams">
      <Diagram measure={:height} pose={Pose {}}/>
      <Diagram measure={:length} pose={Pose {}}/>
      <Diagram measure={:ear_tips} pose={Pose {}}/>
      <Diagram measure={:nose_up} pose={Pose { nod: -90.0 }}/>
      <Diagram measure={:nose_down} pose={Pose { nod: 90.0, stoop: 1.0 }}/>
    </div>
  </dialog.Dialog>
}

view Diagram(measure: Measure, pose: Pose) {
  live cm = model.measure(measure)

  <figure>
    <svg viewBox="-58 -92 100 102" aria-hidden="true">
      <Figure shape={shape_of(model)} looks={Looks { coat: :cream, marking: :plain }} pose={pose}/>
      if measure is :length {
        <path d="M {-model.back} -50 V 6 h {@cm} V -60"/>
      } else {
        <path d="M 0 {-@cm} H 34 V 0 H 6"/>
      }
    </svg>
    <figcaption><b>{measure.label}</b> <br/> {measure_formula(measure).words()}</figcaption>
  </figure>
}
