import ../rules/body { Diet, grown_on }
import ../rules/genes { Genes }
import ./pose { shape_of }

test "an ear's tip is drawn at the height that households go by" (genes: Genes, diet: Diet) {
  body = grown_on(diet, genes)
  curves = Skeleton { shape: shape_of(body), pose: Pose {} }.ear()
    .split('Q')
    .list()
    .map(curve => Text(curve))

  // The last curve but one rounds the ear's bottom corner.
  corner_y = curves[curves.size - 2].words().list()[1].to_float()
  expect corner_y == F64(-body.measure(:ear_tips))
}
