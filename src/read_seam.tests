import ./read_design { read_design }
import ./testing/helpers { design_verdict }

const two_pieces = """
  piece back
    hem: 4 cm long
    body: 20 cm long
    underarm: bind off 2 cm
  piece front
    body: 24 cm long

  """

test "a seam joins runs of sections that are equally long" {
  expect read_design("sew back hem..body to front body\n{two_pieces}").seams == [
    Seam {
      line: 1,
      one: SewnEdge { piece: 0, from: 0, to: 2 },
      other: SewnEdge { piece: 1, from: 0, to: 1 },
    },
  ]
  expect design_verdict("{two_pieces}sew back hem..underarm to front body")
    == "7: these edges have to be equally long, but back hem..underarm is 24 cm plus 2 rows and front body is 24 cm"
  expect design_verdict("{two_pieces}sew back body to front body")
    .ends_with("20 cm and front body is 24 cm")
}

test "mistakes in a seam are named" {
  expect design_verdict("{two_pieces}sew back to front").starts_with("7: expected something like")
  expect design_verdict("{two_pieces}sew side a to front body") == "7: there's no piece named side"
  expect design_verdict("{two_pieces}sew back hem to front hem")
    == `7: front has no section named "hem"`
  expect design_verdict("{two_pieces}sew back body..hem to front body")
    == "7: name the lower section first in body..hem"
}
