// What the command prints for panels.
import server/scenarios { run_command }
import ../main { refused, with_tool }
import ../testing/helpers { moss, rib, rope }

test "a panel is announced wherever it starts at its first row, and before a neck" with scenarios {
  design = """
    piece front
      hem: 1 cm long, 10 cm wide, panel rope
      body: 2 cm long, in moss
      yoke: 3 cm long, 12 cm wide
      neck: 4 cm wide, 1 cm deep
    """
  with_tool(() => {
    printed = run_command("- --stitches 2 --rows 2", input: rope + moss + design).stdout
    expect printed.count("the panel is") == 2
    expect printed.contains("""
      hem: 2 rows in stockinette, with panel rope
        From row 1, the panel is the middle 8 sts, with 7 on each side.
      """)
    expect printed.contains("\nbody: 4 rows in moss, with panel rope\n  Row 3 ")
    expect printed.contains("""
      yoke: 6 rows in moss, with panel rope
        From row 9, the panel is the middle 8 sts, with 9 on each side.
        The neck opens in row 11.
      """)
  })
}

test "a front with a panel is sewn to its plain back" with scenarios {
  design = """
    piece back
      hem: 2 cm long, 31 cm wide, in rib
      body: 20 cm long, 34 cm wide, in stockinette
    piece front
      hem: 2 cm long, 31 cm wide, in rib
      body: 20 cm long, 34 cm wide, in stockinette, panel rope, whole repeats
    sew back hem..body to front hem..body
    """
  expected = """
    body: 62 rows in stockinette, with panel rope
      From row 9, the panel is the middle 8 sts, with 31 on each side.
      Row 7 (RS): *k6, m1, k11, m1, k10, m1, k4; rep from * to last 2 sts, k2.
          [70]
      Row 8 (WS): purl to end. [70]
      Row 9 (RS): knit to panel, p2, k4, p2, knit to end. [70]
      Row 10 (WS): purl to panel, k2, p4, k2, purl to end. [70]
      Row 11 (RS): knit to panel, p2, c4f, p2, knit to end. [70]
      Row 12 (WS): purl to panel, k2, p4, k2, purl to end. [70]
      Rows 13-16: repeat rows 9-10 twice. [70]
      Rows 17-64: repeat rows 11-16 8 times. [70]
      Row 65 (RS): knit to panel, p2, c4f, p2, knit to end. [70]
      Row 66 (WS): purl to panel, k2, p4, k2, purl to end. [70]
      Row 67 (RS): knit to panel, p2, k4, p2, knit to end. [70]
      Row 68 (WS): purl to panel, k2, p4, k2, purl to end. [70]

    Bind off all 70 sts.

    Making up
    =========
    Sew back rows 1-68 to front rows 1-68, 68 rows each.
    """
  with_tool(() => {
    expect run_command("- --stitches 2 --rows 3", input: rib + rope + design).stdout
      .contains(expected)
  })
}

test "each of a panel's charts cycles through its own rows" with scenarios {
  design = """
    motif eye
      k2tog yo k1 yo ssk
      k5
      k1 yo s2kp yo k1
      k5
    motif twist, plus 1
      p1 c2b
      p1 k2
    piece front
      body: 9 cm long, 20 cm wide, in moss, panel twist eye rope, whole repeats
    """
  expected = """
    Cast on 43 sts.

    body: 30 rows in moss, with panel twist eye rope
      From row 1, the panel is the middle 17 sts, with 13 on each side.
      Row 1 (RS): *k1, p1; rep from * to 1 st before panel, k1, p1, c2b, p1,
          k2tog, yo, k1, yo, ssk, p2, k4, p2, *k1, p1; rep from * to last st, k1.
          [43]
      Row 2 (WS): p1, *p1, k1; rep from * to panel, k2, p4, k2, p5, k1, p2, k1,
          *k1, p1; rep from * to last st, p1. [43]
      Row 3 (RS): *k1, p1; rep from * to 1 st before panel, k1, p1, c2b, p1, k1,
          yo, s2kp, yo, k1, p2, c4f, p2, *k1, p1; rep from * to last st, k1. [43]
      Row 4 (WS): p1, *p1, k1; rep from * to panel, k2, p4, k2, p5, k1, p2, k1,
          *k1, p1; rep from * to last st, p1. [43]
      Row 5 (RS): *k1, p1; rep from * to 1 st before panel, k1, p1, c2b, p1,
          k2tog, yo, k1, yo, ssk, p2, k4, p2, *k1, p1; rep from * to last st, k1.
          [43]
      Row 6 (WS): p1, *p1, k1; rep from * to panel, k2, p4, k2, p5, k1, p2, k1,
          *k1, p1; rep from * to last st, p1. [43]
      Row 7 (RS): *k1, p1; rep from * to 1 st before panel, k1, p1, c2b, p1, k1,
          yo, s2kp, yo, k1, p2, k4, p2, *k1, p1; rep from * to last st, k1. [43]
      Row 8 (WS): p1, *p1, k1; rep from * to panel, k2, p4, k2, p5, k1, p2, k1,
          *k1, p1; rep from * to last st, p1. [43]
      Row 9 (RS): *k1, p1; rep from * to 1 st before panel, k1, p1, c2b, p1,
          k2tog, yo, k1, yo, ssk, p2, c4f, p2, *k1, p1; rep from * to last st, k1.
          [43]
      Row 10 (WS): p1, *p1, k1; rep from * to panel, k2, p4, k2, p5, k1, p2, k1,
          *k1, p1; rep from * to last st, p1. [43]
      Row 11 (RS): *k1, p1; rep from * to 1 st before panel, k1, p1, c2b, p1,
          k1, yo, s2kp, yo, k1, p2, k4, p2, *k1, p1; rep from * to last st, k1. [43]
      Row 12 (WS): p1, *p1, k1; rep from * to panel, k2, p4, k2, p5, k1, p2, k1,
          *k1, p1; rep from * to last st, p1. [43]
      Rows 13-24: repeat rows 1-12 once. [43]
      Rows 25-30: repeat rows 1-6 once. [43]

    Bind off all 43 sts.
    """
  with_tool(() => {
    expect run_command("- --stitches 2 --rows 3", input: moss + rope + design).stdout
      .contains(expected)
  })
}

test "a widening sleeve with a panel still folds" with scenarios {
  design = """
    piece sleeve
      arm: 24 cm long, 16 cm wide, to 28 cm wide, panel rope
    sew sleeve arm to sleeve arm
    """
  expected = """
    Cast on 34 sts.

    arm: 72 rows in stockinette, with panel rope
      From row 1, the panel is the middle 8 sts, with 13 on each side.
      Row 1 (RS): knit to panel, p2, k4, p2, knit to end. [34]
      Row 2 (WS): purl to panel, k2, p4, k2, purl to end. [34]
      Row 3 (RS): k1, m1, knit to panel, p2, c4f, p2, knit to last st, m1, k1.
          [36]
      Row 4 (WS): purl to panel, k2, p4, k2, purl to end. [36]
      Rows 5-8: repeat rows 1-2 twice. [36]
      Rows 9-68: repeat rows 3-8 10 times. [56]
      Row 69 (RS): k1, m1, knit to panel, p2, c4f, p2, knit to last st, m1, k1.
          [58]
      Row 70 (WS): purl to panel, k2, p4, k2, purl to end. [58]
      Row 71 (RS): knit to panel, p2, k4, p2, knit to end. [58]
      Row 72 (WS): purl to panel, k2, p4, k2, purl to end. [58]

    Bind off all 58 sts.
    """
  with_tool(() => {
    expect run_command("- --stitches 2 --rows 3", input: rope + design).stdout.contains(expected)
  })
}

test "a panel runs on over a new ground, which is refitted where the panel ends" with scenarios {
  design = """
    piece front
      body: 4 cm long, 12 cm wide, panel rope
      yoke: 4 cm long, 12 cm wide, in rib
      band: 2 cm long, no panel
    """
  expected = """
    Cast on 26 sts.

    body: 8 rows in stockinette, with panel rope
      From row 1, the panel is the middle 8 sts, with 9 on each side.
      Row 1 (RS): knit to panel, p2, k4, p2, knit to end. [26]
      Row 2 (WS): purl to panel, k2, p4, k2, purl to end. [26]
      Row 3 (RS): knit to panel, p2, c4f, p2, knit to end. [26]
      Row 4 (WS): purl to panel, k2, p4, k2, purl to end. [26]
      Rows 5-8: repeat rows 1-2 twice. [26]

    yoke: 8 rows in rib, with panel rope
      Row 9 (RS): k1, *p2, k2; rep from * to panel, p2, c4f, p2, *k2, p2; rep
          from * to last st, k1. [26]
      Row 10 (WS): p1, *k2, p2; rep from * to panel, k2, p4, k2, *p2, k2; rep
          from * to last st, p1. [26]
      Row 11 (RS): k1, *p2, k2; rep from * to panel, p2, k4, p2, *k2, p2; rep
          from * to last st, k1. [26]
      Row 12 (WS): p1, *k2, p2; rep from * to panel, k2, p4, k2, *p2, k2; rep
          from * to last st, p1. [26]
      Row 13 (RS): k1, *p2, k2; rep from * to panel, p2, k4, p2, *k2, p2; rep
          from * to last st, k1. [26]
      Row 14 (WS): p1, *k2, p2; rep from * to panel, k2, p4, k2, *p2, k2; rep
          from * to last st, p1. [26]
      Row 15 (RS): k1, *p2, k2; rep from * to panel, p2, c4f, p2, *k2, p2; rep
          from * to last st, k1. [26]
      Row 16 (WS): p1, *k2, p2; rep from * to panel, k2, p4, k2, *p2, k2; rep
          from * to last st, p1. [26]

    band: 4 rows in rib
      Row 17 (RS): *k7, m1, k5; rep from * to last 2 sts, k2. [28]
      Row 18 (WS): purl to end. [28]
      Row 19 (RS): k1, *k2, p2; rep from * to last 3 sts, k3. [28]
      Row 20 (WS): p1, *p2, k2; rep from * to last 3 sts, p3. [28]

    Bind off all 28 sts.
    """
  with_tool(() => {
    expect run_command("- --stitches 2 --rows 2", input: rib + rope + design).stdout
      .contains(expected)
  })
}

test "shaping and a neck cut through a panel" with scenarios {
  design = """
    piece front
      body: 2 cm long, 20 cm wide, in moss, panel rope rope
      underarm: bind off 1 cm
      raglan: 6 cm long, to 14 cm wide
      neck: 6 cm wide, 4 cm deep, 2 cm flat
    """
  expected = """
    Cast on 42 sts.

    body: 4 rows in moss, with panel rope rope
      From row 1, the panel is the middle 16 sts, with 13 on each side.
      Row 1 (RS): *k1, p1; rep from * to 1 st before panel, k1, p2, k4, p4, k4,
          p2, *k1, p1; rep from * to last st, k1. [42]
      Row 2 (WS): p1, *p1, k1; rep from * to panel, k2, p4, k4, p4, k2, *k1, p1;
          rep from * to last st, p1. [42]
      Row 3 (RS): *k1, p1; rep from * to 1 st before panel, k1, p2, c4f, p4,
          c4f, p2, *k1, p1; rep from * to last st, k1. [42]
      Row 4 (WS): p1, *p1, k1; rep from * to panel, k2, p4, k4, p4, k2, *k1, p1;
          rep from * to last st, p1. [42]

    underarm: 2 rows in moss, with panel rope rope
      Row 5 (RS): bind off 2 (1 st on needle), *p1, k1; rep from * to panel, p2,
          k4, p4, k4, p2, *k1, p1; rep from * to last st, k1. [40]
      Row 6 (WS): bind off 2 (1 st on needle), *p1, k1; rep from * to panel, k2,
          p4, k4, p4, k2, *k1, p1; rep from * to last st, p1. [38]

    raglan: 12 rows in moss, with panel rope rope
      The neck opens in row 11. From there, work each shoulder with its own ball.
      "End" and "last" then refer to the shoulder that you're on.
      Row 7 (RS): k1, ssk, *p1, k1; rep from * to panel, p2, k4, p4, k4, p2,
          *k1, p1; rep from * to last 3 sts, k2tog, k1. [36]
      Row 8 (WS): *p1, k1; rep from * to panel, k2, p4, k4, p4, k2, *k1, p1; rep
          from * to end. [36]
      Row 9 (RS): k1, *k1, p1; rep from * to 1 st before panel, k1, p2, c4f, p4,
          c4f, p2, *k1, p1; rep from * to last 2 sts, k2. [36]
      Row 10 (WS): *p1, k1; rep from * to panel, k2, p4, k4, p4, k2, *k1, p1;
          rep from * to end. [36]
      Row 11 (RS): k1, ssk, (k1, p1) 3 times, k1, p2, k4. Join a second ball:
          bind off 4 (1 st on needle), k3, p2, *k1, p1; rep from * to last 4 sts,
          k1, k2tog, k1. [15+15]
      Row 12 (WS): p1, *p1, k1; rep from * to panel, k2, p3, p1. Other ball: p1,
          p3, k2, *k1, p1; rep from * to last st, p1. [15+15]
      Row 13 (RS): k1, ssk, *p1, k1; rep from * to panel, p2, k1, k2tog, k1.
          Other ball: k1, ssk, k1, p2, *k1, p1; rep from * to last 3 sts, k2tog, k1.
          [13+13]
      Row 14 (WS): *p1, k1; rep from * to panel, k2, p2, p1. Other ball: p1, p2,
          k2, *k1, p1; rep from * to end. [13+13]
      Row 15 (RS): k1, *k1, p1; rep from * to 1 st before panel, k1, p2, k2tog,
          k1. Other ball: k1, ssk, p2, *k1, p1; rep from * to last 2 sts, k2.
          [12+12]
      Row 16 (WS): *p1, k1; rep from * to panel, k1, ssp, p1. Other ball: p1,
          p2tog, k1, *k1, p1; rep from * to end. [11+11]
      Row 17 (RS): k1, ssk, *k1, p1; rep from * to 1 st before panel, k1, p2,
          k1. Other ball: k1, p2, *k1, p1; rep from * to last 4 sts, k1, k2tog, k1.
          [10+10]
      Row 18 (WS): p1, *p1, k1; rep from * to last 3 sts, ssp, p1. Other ball:
          p1, p2tog, *k1, p1; rep from * to last st, p1. [9+9]

    Bind off all 18 sts, each shoulder with its own ball.
    """
  with_tool(() => {
    expect run_command("- --stitches 2 --rows 2", input: moss + rope + design).stdout
      .contains(expected)
  })
}

test "a piece can start as wide as its panel, and grow a ground" with scenarios {
  design = """
    motif vee
      m1 k2 k2tog
      k4
    piece gusset
      grow: 3 cm long, 4 cm wide, to 7 cm wide, in rib, panel vee vee
    """
  with_tool(() => {
    expect run_command("- --stitches 2 --rows 2 --every-row", input: rib + design).stdout
      .contains("""
        Cast on 10 sts.

        grow: 6 rows in rib, with panel vee vee
          From row 1, the panel is the middle 8 sts, with 1 on each side.
          Row 1 (RS): k1, m1, k4, m1, k2, k2tog, m1, k1. [12]
          Row 2 (WS): p12. [12]
          Row 3 (RS): k1, m1, k1, (m1, k2, k2tog) twice, k1, m1, k1. [14]
          Row 4 (WS): p14. [14]
          Row 5 (RS): k1, m1, k2, (m1, k2, k2tog) twice, k2, m1, k1. [16]
          Row 6 (WS): p1, k1, p12, k1, p1. [16]

        Bind off all 16 sts.
        """)
  })
}

test "a panel that's too wide is refused, as is a neck below the last ground" with scenarios {
  cuff = "piece cuff\n band: 4 cm long, 7 cm wide, panel rope rope"
  front = """
    piece front
      body: 20 cm long, 30 cm wide, panel rope
      yoke: 4 cm long, in moss
      neck: 12 cm wide, 6 cm deep
    """
  with_tool(() => {
    expect run_command("- --stitches 2 --rows 3", input: rope + cuff) == refused(
      1,
      "-:9: the panel is too wide at this gauge. It has 16 stitches, and this section has room for 14",
    )
    expect run_command("- --stitches 2 --rows 3", input: moss + rope + front) == refused(
      1,
      "-:14: the neck of front can't reach below yoke, where its last motif or width begins",
    )
  })
}
