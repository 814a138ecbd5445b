import ./testing/helpers { row_of }

fn lace() -> MotifRow { row_of([:k, :yo, :ssk, :p, :k2tog, :yo]) }

test "a row that changes the count is no motif row" {
  expect MotifRow.of([:k, :yo]) is none
  expect MotifRow.of([:k2tog, :k]) is none
  expect MotifRow.of([]) is none
}

test "whole repeats are worked as written" {
  expect lace().width() == 6
  expect lace().across(-6, 1) == [:k, :yo, :ssk, :p, :k2tog, :yo, :k]
}

test "a yarn over is left out along with its decrease" {
  expect lace().across(2, 5) == [:k, :p, :k]
  expect lace().across(1, 5) == [:yo, :ssk, :p, :k]
}

test "a yarn over far from its decrease goes with it too" {
  leaf = row_of([:yo, :k, :p, :k2tog])
  expect leaf.across(1, 11) == [:p, :k, :k, :yo, :k, :p, :k2tog, :k, :p, :k]
}

test "part of a cable is worked plain, and keeps its purled background" {
  cable = row_of([:t3b, :t3f])
  expect cable.across(0, 2) == [:p, :k]
  expect cable.across(4, 9) == [:k, :p, :t3b]
}

test "every balanced row is accepted, and comes back as written" (stitches: List<Stitch>) {
  var balanced = copy stitches + [Stitch.k]
  while made_by(balanced) < used_by(balanced) { balanced.push(:yo) }
  while made_by(balanced) > used_by(balanced) { balanced.push(:k2tog) }
  expect row_of(balanced).across(0, used_by(balanced)) == balanced
}
