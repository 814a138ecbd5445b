import ./row { Extent }

fn worded(stitches: [Stitch], counting: Counting) -> Text {
  share_text(Share { stitches: copy stitches }, counting)
}

fn ribbing(repeats: Size) -> List<Stitch> { [Stitch.k, :k, :p, :p].repeat(repeats) }

test "runs are counted, between the stitches that are bound off and cast on" {
  share = Share { bound_off: 2, stitches: [:k, :k, :yo, :yo, :k3tog, :p], cast_on: 3 }
  expect share_text(share, each(Counting.all))
    == "bind off 2 (1 st on needle), k2, yo twice, k3tog, p1, cast on 3"
}

test "an open repeat reads the same at every width" {
  row = [Stitch.k, :m1].list() + ribbing(each(2..9)) + [:k, :m1, :k]
  expect worded(row, :open) == "k1, m1, *k2, p2; rep from * to last 2 sts, k1, m1, k1"
  expect worded(List.filled(each(2..9), Stitch.p), :open) == "purl to end"
}

test "an exact repeat is counted" {
  expect worded([Stitch.p].list() + ribbing(8), :exact) == "p1, (k2, p2) 8 times"
}

test "a repeat within a repeat is bracketed" {
  fan = [Stitch.k2tog, :k2tog, :yo, :k, :yo, :k, :yo, :k, :yo, :k, :ssk, :ssk]
  expect worded(fan.repeat(3) + [:k], :open)
    == "*k2tog twice, (yo, k1) 4 times, ssk twice; rep from * to last st, k1"
}

test "a repeat that uses no loops is counted, since it would never reach the end" {
  expect worded([:k, :yo, :yo, :yo, :yo, :k], :open) == "k1, yo 4 times, k1"
}

test "a row with a panel is worded in three parts, unless it's counted exactly" {
  first = [Stitch.k].list() + ribbing(2) + [:k, :k, :p]
  panel = ribbing(3).reversed()
  share = Share {
    stitches: first + panel + [:k, :k, :k],
    panel: Extent { from: first.size, to: first.size + panel.size },
  }

  expect share_text(share, :open)
    == "k1, *k2, p2; rep from * to 3 sts before panel, k2, p1, (p2, k2) 3 times, knit to end"
  expect share_text(share, :exact) == worded(share.stitches, :exact)
}
