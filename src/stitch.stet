// The stitches, and what each does to the number of loops on the needle.

// `used` is how many loops a stitch takes off the left needle, and `made` is how many it puts on
// the right needle.
pub table Stitch | used: Size | made: Size | meaning: Str {
  k              | 1          | 1          | "knit"
  p              | 1          | 1          | "purl"
  ktbl           | 1          | 1          | "knit through the back loop"
  ptbl           | 1          | 1          | "purl through the back loop"
  slb            | 1          | 1          | "slip 1 purlwise, with the yarn at the back"
  slf            | 1          | 1          | "slip 1 purlwise, with the yarn in front"
  yo             | 0          | 1          | "yarn over"
  m1             | 0          | 1          | "lift the strand between two stitches, and knit it twisted"
  m1p            | 0          | 1          | "lift the strand between two stitches, and purl it twisted"
  k2tog          | 2          | 1          | "knit 2 together"
  p2tog          | 2          | 1          | "purl 2 together"
  ssk            | 2          | 1          | "slip 2 knitwise one at a time, and knit them together through the back loops"
  ssp            | 2          | 1          | "slip 2 knitwise one at a time, and purl them together through the back loops"
  k3tog          | 3          | 1          | "knit 3 together"
  p3tog          | 3          | 1          | "purl 3 together"
  sk2p           | 3          | 1          | "slip 1 knitwise, k2tog, and pass the slipped stitch over"
  s2kp           | 3          | 1          | "slip 2 together knitwise, k1, and pass the slipped stitches over"
  c2f            | 2          | 2          | "hold 1 in front on a cable needle, k1, then k1 from the cable needle"
  c2b            | 2          | 2          | "hold 1 at the back on a cable needle, k1, then k1 from the cable needle"
  c4f            | 4          | 4          | "hold 2 in front on a cable needle, k2, then k2 from the cable needle"
  c4b            | 4          | 4          | "hold 2 at the back on a cable needle, k2, then k2 from the cable needle"
  c6f            | 6          | 6          | "hold 3 in front on a cable needle, k3, then k3 from the cable needle"
  c6b            | 6          | 6          | "hold 3 at the back on a cable needle, k3, then k3 from the cable needle"
  t3f            | 3          | 3          | "hold 2 in front on a cable needle, p1, then k2 from the cable needle"
  t3b            | 3          | 3          | "hold 1 at the back on a cable needle, k2, then p1 from the cable needle"
}

pub fn used_by(stitches: [Stitch]) -> Int { stitches.sum(stitch => stitch.used) }

pub fn made_by(stitches: [Stitch]) -> Int { stitches.sum(stitch => stitch.made) }

// The stitch to work on the wrong side so that `stitch` shows on the right side. Cables and slipped
// double decreases are only worked on the right side.
pub table from_behind(stitch: Stitch) -> Stitch? {
  :k     => :p
  :p     => :k
  :ktbl  => :ptbl
  :ptbl  => :ktbl
  :slb   => :slf
  :slf   => :slb
  :yo    => :yo
  :m1    => :m1p
  :m1p   => :m1
  :k2tog => :p2tog
  :p2tog => :k2tog
  :ssk   => :ssp
  :ssp   => :ssk
  :k3tog => :p3tog
  :p3tog => :k3tog
  :sk2p or :s2kp or :c2f or :c2b or :c4f or :c4b or :c6f or :c6b or :t3f or :t3b => none
}

// Turning the work over changes no count, and turning it back gives the same stitch.
claim every stitch: Stitch {
  if from_behind(stitch) is some(behind) {
    behind.used == stitch.used and behind.made == stitch.made and from_behind(behind) == stitch
  }
}

// The plain stitch that stands in for the `loop_index`th loop of a stitch that there's no room for.
// It keeps a purled background purled.
pub table stand_in(stitch: Stitch, loop_index: Int) -> Stitch {
  :p or :ptbl or :p2tog or :ssp or :p3tog | _ => :p
  :t3f                                    | 2 => :p
  :t3b                                    | 0 => :p
  _                                       | _ => :k
}

expect used_by([:k, :yo, :s2kp, :c4f]) == 8
expect made_by([:k, :yo, :s2kp, :c4f]) == 7
