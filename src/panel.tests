import ./testing/helpers { motif_of }

fn worked(
  ground: Motif,
  panel: [Motif],
  from: Int,
  to: Int,
  increases: Increases = Increases {},
) -> List<Stitch> {
  Charts { ground, panel }.across(from, to, increases).joined()
}

test "the ground is counted outward from the panel" {
  expect worked(motif_of([:k, :p, :slb], plus: 1), [motif_of([:c2f])], -5, 6)
    == [:slb, :k, :p, :slb, :k, :c2f, :k, :p, :slb, :k]
}

test "each of a panel's motifs is one repeat, and then its extra stitches" {
  panel = [motif_of([:p, :c2b], plus: 1), motif_of([:slf], plus: 2), motif_of([:c2f])]
  expect worked(motif_of([:k]), panel, -1, 10) == [:k, :p, :c2b, :p, :slf, :slf, :slf, :c2f, :k]
}

test "a group is worked plain where two charts meet, or an edge cuts it" {
  twist = motif_of([:t3b], plus: 2)
  expect worked(twist, [twist, twist], -5, 13) == [:t3b, :p, :k, :t3b, :p, :k, :t3b, :p, :k, :t3b]
  expect worked(twist, [twist, twist], 1, 7) == [:k, :k, :p, :k, :p, :k]
}

test "an edge's increase only keeps its strand from the chart that's beside it" {
  lift = motif_of([:m1, :k3tog, :m1])
  whole: List<Stitch> = [:m1, :k3tog, :m1]
  plain: List<Stitch> = [:k, :k, :k]
  both = Increases { first: true, last: true }
  expect worked(lift, [lift], -3, 6, both) == plain + whole + plain
  expect worked(lift, [lift, lift, lift], 0, 9, both) == plain + whole + plain
  expect worked(lift, [lift], -3, 6) == whole.repeat(3)
}
