import ./testing/helpers { motif_of }

fn ribbed(before: (Int, Int), after: (Int, Int), side: Side) -> Share {
  Share.shaped(
    Span { from: before.0, to: before.1 },
    Span { from: after.0, to: after.1 },
    side,
    Charts { ground: motif_of([:k, :k, :p, :p]) },
  )
}

test "a wrong-side row is worked backward, with knits and purls swapped" {
  expect ribbed((-1, 6), (-1, 6), :right).stitches == [:k, :k, :k, :p, :p, :k, :k]
  expect ribbed((-1, 6), (-1, 6), :wrong).stitches == [:p, :p, :k, :k, :p, :p, :p]
}

test "the motif stays in its columns beside an increase or a decrease" {
  expect ribbed((-1, 5), (-2, 6), :right).stitches == [:k, :m1, :k, :k, :p, :p, :m1, :k]
  expect ribbed((-1, 8), (0, 7), :right).stitches == [:k, :ssk, :p, :p, :k, :k2tog, :k]
  expect ribbed((-1, 8), (0, 7), :wrong).stitches == [:p, :p2tog, :p, :k, :k, :ssp, :p]
}

test "the last few stitches are decreased at the very edge" {
  expect ribbed((0, 4), (1, 3), :right).stitches == [:ssk, :k2tog]
}

test "steps are bound off at the start of a row, and cast on at its end" {
  expect ribbed((-1, 6), (1, 6), :right) == Share { bound_off: 2, stitches: [:p, :p, :k, :k] }
  expect ribbed((1, 4), (-2, 4), :wrong) == Share { stitches: [:p, :k, :p], cast_on: 3 }
}

test "a change of count is spread across the row" {
  expect Share.respaced(10, 12).stitches == [:k, :k, :k, :m1, :k, :k, :k, :k, :m1, :k, :k, :k]
  expect Share.respaced(10, 8).stitches == [:k, :k, :k2tog, :k, :k, :k2tog, :k, :k]
}

test "the gaps across a row differ by one stitch at most, and are never empty between increases" {
  for before in 3..40 {
    for after in 3..80 {
      if before == after or not can_respace(before, after) { continue }
      gaps = Share.respaced(before, after).stitches.split_where(stitch => stitch != :k)
      inner = gaps[1..gaps.size - 1].map(gap => gap.size).sorted()
      if inner.is_empty() { continue }
      expect inner[inner.size - 1] - inner[0] <= 1
      expect after < before or inner[0] >= 1
    }
  }
}

// A row of four columns of `chart`, which increases at both edges.
fn widened(chart: [Stitch], side: Side) -> List<Stitch> {
  motif = motif_of(chart)
  Share.shaped(Span { from: -1, to: 5 }, Span { from: -2, to: 6 }, side, Charts {
    ground: motif,
  }).stitches
}

test "a group is worked plain where its increase would be beside the edge's" {
  lifted = each(Stitch.m1, Stitch.m1p)
  expect widened([lifted, :p2tog], :right) == [:k, :m1, :p, :p, lifted, :p2tog, :m1, :k]
  expect widened([:p2tog, lifted], :right) == [:k, :m1, :p2tog, lifted, :p, :p, :m1, :k]
  expect widened([:m1, :p2tog], :wrong) == [:p, :m1p, :k2tog, :m1p, :k, :k, :m1p, :p]
  expect widened([:p2tog, :m1p], :wrong) == [:p, :m1p, :k, :k, :m1, :k2tog, :m1p, :p]
  expect widened([lifted, :p, :k3tog, lifted], :right) == [:k, :m1, :p, :k, :k, :k, :m1, :k]
}

test "a yarn over stays beside an edge's increase" {
  expect widened([:yo, :p, :k3tog, :yo], :right) == [:k, :m1, :yo, :p, :k3tog, :yo, :m1, :k]
}

test "a motif's increase stays beside an edge that doesn't increase" {
  motif = motif_of([:m1, :k3tog, :m1])
  charts = Charts { ground: motif }
  before = Span { from: -1, to: 4 }
  expect Share.shaped(before, before, :right, charts).stitches == [:k, :m1, :k3tog, :m1, :k]
  expect Share.shaped(before, Span { from: -1, to: 6 }, :right, charts)
    == Share { stitches: [:k, :m1, :k3tog, :m1, :k], cast_on: 2 }
}
