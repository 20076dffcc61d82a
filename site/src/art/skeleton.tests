import ../rules/body { Diet, grown_on }
import ../rules/genes { Genes }
import ../testing/drawings { ear_tip }

test "an ear's tip is drawn at the height that households go by" (genes: Genes, diet: Diet) {
  body = grown_on(diet, genes)
  expect ear_tip(body, Pose {}).up == F64(body.measure(:ear_tips))
}
