import ../rules/body { Diet, grown_on }
import ../rules/genes { Genes }
import ../rules/hurdles { Fixture }
import ../testing/drawings { Gap, ear_tip, paws, pose_at_crux }
import ./skeleton { Skeleton }

// Where the tip of the nose is drawn: how far along it is, and how high.
fn nose_tip(hurdle: Hurdle, body: Body) -> (F64, F64) {
  pose = pose_at_crux(hurdle, body)
  (x, y) = Skeleton { shape: shape_of(body), pose }.head()
  (nose, angle) = (F64(8 + body.muzzle), pose.nod.to_radians())
  (pose.x + x + nose * angle.cos(), -y - nose * angle.sin())
}

test "a nose is drawn reaching a thing just when the rules say that it does" (
  genes: Genes,
  diet: Diet,
  cm: Gap,
) {
  body = grown_on(diet, genes)
  (bell, jar, bowl) =
    (Hurdle { fixture: :bell, cm }, Hurdle { fixture: :jar, cm }, Hurdle { fixture: :bowl, cm })
  expect (nose_tip(bell, body).1 > F64(cm) - 0.01) == bell.passes(body)
  expect (nose_tip(jar, body).0 > F64(cm) - 0.01) == jar.passes(body)
  expect (nose_tip(bowl, body).1 < F64(cm) + 0.01) == bowl.passes(body)
}

test "a dog that passes has its nose right at the food, however much it has to spare" (
  genes: Genes,
  diet: Diet,
  cm: Gap,
) {
  body = grown_on(diet, genes)
  for bowl in sizes_to_try(:bowl, body, cm) {
    (along, up) = nose_tip(bowl, body)
    expect (along.abs() < 0.01 and (up - F64(bowl.cm)).abs() < 0.01) == bowl.passes(body)
  }

  for jar in sizes_to_try(:jar, body, cm) {
    expect ((nose_tip(jar, body).0 - F64(jar.cm)).abs() < 0.01) == jar.passes(body)
  }
}

test "only a dog that fits ends up past the hurdle's edge" (genes: Genes, diet: Diet, cm: Gap) {
  body = grown_on(diet, genes)
  hurdle = Hurdle { fixture: each(Fixture.cat_flap, :low_door, :lift, :stairs), cm }
  rump = attempt(hurdle, body).last().x - F64(body.back)
  expect (rump >= 0.0) == hurdle.passes(body)
}

test "only a dog that doesn't fit ends up glum" (genes: Genes, fixture: Fixture, cm: Gap) {
  (body, hurdle) = (grown_on(:regular, genes), Hurdle { fixture, cm })
  act = attempt(hurdle, body)
  expect 0.0 < act.crux < act.seconds()
  expect (act.pose_at(act.seconds()).gloom == 0.0) == hurdle.passes(body)
}

// The hurdle at an exact fit, a centimetre to either side of that, and at one other size.
fn sizes_to_try(fixture: Fixture, body: Body, other: Gap) -> List<Hurdle> {
  exact = body.measure(fixture.measure)
  [exact - 1, exact, exact + 1, other].filter(cm => cm > 0).map(cm => Hurdle { fixture, cm })
}

fn every_tenth_of_a_second(act: Act) -> List<Pose> {
  List.filled_by((act.seconds() * 10.0).to_int_clamped(1, 999), at => act.pose_at(F64(at) / 10.0))
}

test "a dog that fits has a paw on each bank, and any other has its front paws in the water" (
  genes: Genes,
  diet: Diet,
  cm: Gap,
) {
  body = grown_on(diet, genes)
  for water in sizes_to_try(:gap, body, cm) {
    (act, far_bank) = (attempt(water, body), F64(water.cm))
    (hind, front) = paws(body, pose_at_crux(water, body))
    expect hind.along < 0.0 and hind.up.abs() < 0.01
    if water.passes(body) {
      expect front.along > far_bank and front.up.abs() < 0.01
      for pose in every_tenth_of_a_second(act) {
        (heel, toe) = paws(body, pose)
        expect min(heel.up, toe.up) > -0.01
      }
    } else {
      expect 0.0 < front.along < far_bank and front.up < -4.0
    }

    expect (paws(body, act.last()).0.along > far_bank) == water.passes(body)
  }
}

test "a dog stands under the walker's hand, and its head meets it only if it fits" (
  genes: Genes,
  diet: Diet,
  cm: Gap,
) {
  body = grown_on(diet, genes)
  for hand in sizes_to_try(:hand, body, cm) {
    pose = pose_at_crux(hand, body)
    (x, y) = Skeleton { shape: shape_of(body), pose }.head()
    (hind, front) = paws(body, pose)
    expect (pose.x + x).abs() < 1.0 and hind.up.abs() < 0.01 and front.up.abs() < 0.01
    expect (8.0 - y > F64(hand.cm) - 0.01) == hand.passes(body)
  }
}

test "ears that fit cross the nettles without touching them, and any others hang in them" (
  genes: Genes,
  diet: Diet,
  cm: Gap,
) {
  body = grown_on(diet, genes)
  for nettles in sizes_to_try(:nettles, body, cm) {
    (act, top) = (attempt(nettles, body), F64(nettles.cm) - 0.01)
    tip = ear_tip(body, pose_at_crux(nettles, body))
    expect 0.0 < tip.along < patch_width and (tip.up > top) == nettles.passes(body)
    is_spared = every_tenth_of_a_second(act).all(pose => ear_tip(body, pose).up > top)
    expect is_spared == nettles.passes(body)
    expect (ear_tip(body, act.last()).along > patch_width) == nettles.passes(body)
  }
}

test "ears that fit drag through all of the dust, and any others never touch it" (
  genes: Genes,
  diet: Diet,
  cm: Gap,
) {
  body = grown_on(diet, genes)
  for dust in sizes_to_try(:dust, body, cm) {
    tips = every_tenth_of_a_second(attempt(dust, body)).map(pose => ear_tip(body, pose))
    expect tips[0].along < 0.0 and tips[tips.size - 1].along > patch_width
    expect 0.0 < ear_tip(body, pose_at_crux(dust, body)).along < patch_width
    expect tips.all(tip => (tip.up < F64(dust.cm) + 0.01) == dust.passes(body))
  }
}

test "a dog keeps its paws on the ramp all the way up to dinner" (
  genes: Genes,
  diet: Diet,
  cm: Gap,
) {
  body = grown_on(diet, genes)
  :overhead(ramp) = serving(shape_of(body), F64(cm)) else return
  for pose in every_tenth_of_a_second(attempt(Hurdle { fixture: :bowl, cm }, body)) {
    (hind, front) = paws(body, Pose { ..pose, stride: 0.0 })
    expect (hind.up - ramp.height_at(hind.along)).abs() < 0.01
    expect (front.up - ramp.height_at(front.along - 2.6)).abs() < 0.01
  }
}
