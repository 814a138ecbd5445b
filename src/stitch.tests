// The proofs take the tables of stitches on trust, so these tests check every entry of them.
import ./testing/knitter { Known, exact, known, number }

test "the program and the knitter know the same stitches" {
  expect Stitch.all.map(stitch => stitch.name) == Known.all.map(stitch => stitch.name)
}

test "each stitch uses and makes the loops that it does on real needles" {
  stitch = each(Stitch.all)
  expect stitch.used == known(stitch.name).takes.size
  expect stitch.made == known(stitch.name).makes
}

test "each stitch is worked on the wrong side as the one that's its back" {
  stitch = each(Stitch.all)
  expect from_behind(stitch) == Stitch.from_name(known(stitch.name).back)
}

test "a stitch that there's no room for is purled where it purls, and otherwise knitted" {
  stitch = each(Stitch.all)
  letters = List.filled_by(stitch.used, loop_index => stand_in(stitch, loop_index).name)
  expect letters.join("") == known(stitch.name).takes
}

test "following a cable's words in the key works that cable" {
  cable = each(Stitch.all.filter(stitch => stitch.name[0] is 'c' | 't'))
  [hold, first, second] = cable.meaning.split_text(", ").list() else panic("it has three steps")
  held = exact(second.trim_prefix("then ").trim_suffix(" from the cable needle"))
  place = if cable.name.ends_with("f") { "in front" } else { "at the back" }
  expect hold == "hold {held.size} {place} on a cable needle"
  expect (held + exact(first)).join("") == known(cable.name).takes

  // Each half of a plain cable is as wide as the other.
  expect cable.name[0] == 't' or 2 * held.size == number(cable.name[1..2])
}

test "the key explains the other stitches in the usual words" {
  others = Stitch.all.filter(stitch => stitch.name[0] is not 'c' | 't')
  expect others.map(stitch => "{stitch.name}: {stitch.meaning}").join("\n") == """
    k: knit
    p: purl
    ktbl: knit through the back loop
    ptbl: purl through the back loop
    slb: slip 1 purlwise, with the yarn at the back
    slf: slip 1 purlwise, with the yarn in front
    yo: yarn over
    m1: lift the strand between two stitches, and knit it twisted
    m1p: lift the strand between two stitches, and purl it twisted
    k2tog: knit 2 together
    p2tog: purl 2 together
    ssk: slip 2 knitwise one at a time, and knit them together through the back loops
    ssp: slip 2 knitwise one at a time, and purl them together through the back loops
    k3tog: knit 3 together
    p3tog: purl 3 together
    sk2p: slip 1 knitwise, k2tog, and pass the slipped stitch over
    s2kp: slip 2 together knitwise, k1, and pass the slipped stitches over
    """
}
