import ../rules/body { Diet, grown_on }
import ../rules/genes { Genes }
import ../rules/hurdles { Fixture }
import ./skeleton { Skeleton }

type Gap = Int where 15 <= it <= 150

fn at_crux(hurdle: Hurdle, body: Body) -> Pose {
  act = attempt(hurdle, body)
  act.pose_at(act.crux)
}

// Where the tip of the nose is drawn: how far along it is, and how high.
fn nose_tip(hurdle: Hurdle, body: Body) -> (F64, F64) {
  pose = at_crux(hurdle, body)
  (x, y) = Skeleton { shape: shape_of(body), pose }.head()
  (nose, angle) = (F64(8 + body.muzzle), pose.nod.to_radians())
  (pose.x + x + nose * angle.cos(), -y - nose * angle.sin())
}

test "a nose is drawn reaching a thing just when the rules say that it does" (
  genes: Genes,
  diet: Diet,
  cm: Gap,
) {
  body = grown_on(diet, genes)
  (bell, jar, bowl) =
    (Hurdle { fixture: :bell, cm }, Hurdle { fixture: :jar, cm }, Hurdle { fixture: :bowl, cm })
  expect (nose_tip(bell, body).1 > F64(cm) - 0.01) == bell.passes(body)
  expect (nose_tip(jar, body).0 > F64(cm) - 0.01) == jar.passes(body)
  expect (nose_tip(bowl, body).1 < F64(cm) + 0.01) == bowl.passes(body)
}

test "only a dog that fits ends up past the hurdle's edge" (genes: Genes, diet: Diet, cm: Gap) {
  body = grown_on(diet, genes)
  hurdle = Hurdle { fixture: each(Fixture.cat_flap, :low_door, :lift, :stairs), cm }
  rump = attempt(hurdle, body).last().x - F64(body.back)
  expect (rump >= 0.0) == hurdle.passes(body)
}

test "only a dog that doesn't fit ends up glum" (genes: Genes, fixture: Fixture, cm: Gap) {
  (body, hurdle) = (grown_on(:regular, genes), Hurdle { fixture, cm })
  act = attempt(hurdle, body)
  expect 0.0 < act.crux < act.seconds()
  expect (act.pose_at(act.seconds()).gloom == 0.0) == hurdle.passes(body)
}
