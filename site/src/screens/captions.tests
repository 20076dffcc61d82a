import ../rules/body { head_radius, head_rise }
import ../rules/genes { Genes, last_stop }
import ../rules/looks { Looks }
import ../testing/drawings { Gap, pose_at_crux }

test "a caption has a dog go down to dinner, or up to it, only if it's drawn doing so" (
  genes: Genes,
  cm: Gap,
) {
  var dog = Dog("Rex", none, genes, Looks { coat: :honey, marking: :plain }, 0)
  for _ in 0..last_stop { dog.grow() }
  (body, bowl) = (dog.body(), Hurdle { fixture: :bowl, cm })
  (words, pose) = (caption(dog, bowl), pose_at_crux(bowl, body))
  is_below_the_chin = cm <= body.legs + head_rise - head_radius
  expect (words.contains("down to") or words.contains("below")) == is_below_the_chin
  expect words.contains("climbs up") == (pose.front > 0.0 and pose.hind > 0.0)
  expect words.contains("can see dinner") == not bowl.passes(body)
  expect pose.nod >= 0.0
}
