// These tests run the real main on a simulated machine.
import server/scenarios { CommandResult, run_command, write_file }

const patch = """
  title Patch
  motif rib, plus 2
    k2 p2
  piece patch, make 2
    hem: 1 cm long, 5 cm wide, in rib
    top: 2 cm long, to 3 cm wide, in stockinette
  """

fn with_tool(scene: fn()) {
  scenarios.run(main, autostart: false, files: [("patch", patch)], scene)
}

fn refused(exit_code: u8, message: Str) -> CommandResult {
  CommandResult { exit_code, stderr: "sweater: {message}\n" }
}

const patch_pattern = """
  Patch
  =====
  Gauge: 2 stitches and 2.5 rows per cm.
  Every piece is knitted flat, from the bottom up. The number in square brackets
  is the stitch count after that line.

  Finished measurements
  =====================
  In cm, without the stitch at each edge that goes into a seam.

                 length  (asked)       width  (asked)
  patch  hem        0.8  (1)             5.0  (5)
         top        2.4  (2)      5.0 to 3.0  (5 to 3)
         in all     3.2

  patch (make 2)
  ==============
  Cast on 12 sts.

  hem: 2 rows in rib
    Row 1 (RS): k1, *k2, p2; rep from * to last 3 sts, k3. [12]
    Row 2 (WS): p1, *p2, k2; rep from * to last 3 sts, p3. [12]

  top: 6 rows in stockinette
    Row 3 (RS): k1, ssk, knit to last 3 sts, k2tog, k1. [10]
    Row 4 (WS): purl to end. [10]
    Row 5 (RS): knit to end. [10]
    Row 6 (WS): purl to end. [10]
    Row 7 (RS): k1, ssk, knit to last 3 sts, k2tog, k1. [8]
    Row 8 (WS): purl to end. [8]

  Bind off all 8 sts.

  Key
  ===
  RS, WS: right side, wrong side
  k: knit
  p: purl
  k2tog: knit 2 together
  ssk: slip 2 knitwise one at a time, and knit them together through the back
      loops

  """

test "a design from a file or from standard input is printed as a pattern" with scenarios {
  with_tool(() => {
    expected = CommandResult { stdout: patch_pattern }
    expect run_command("patch --stitches 2 --rows 2,5") == expected
    expect run_command("- --stitches 2 --rows 2.5", input: patch) == expected
  })
}

test "rows are folded, unless every row is asked for" with scenarios {
  with_tool(() => {
    command = "patch --stitches 2 --rows 10"
    expect run_command(command).stdout.contains("  Rows 3-10: repeat rows 1-2 4 times. [12]\n")
    expect run_command("{command} --every-row").stdout
      .contains("  Row 9 (RS): k3, p2, k2, p2, k3. [12]\n")
  })
}

test "edges that would round apart are given the same rows" with scenarios {
  design = """
    piece back
      hem: 3.7 cm long, 30 cm wide
      body: 17.1 cm long
    piece front
      frill: 2 cm long, 30 cm wide
      body: 20.8 cm long
    sew back hem..body to front body
    """
  with_tool(() => {
    expect run_command("- --stitches 2 --rows 3", input: design).stdout
      .contains("Sew back rows 1-64 to front rows 7-70, 64 rows each.\n")
  })
}

test "a body is decreased to its own width above a hem that was rounded up" with scenarios {
  design = """
    motif wide
      k12 p12
    piece back
      hem: 4 cm long, 30 cm wide, in wide
      body: 20 cm long, 30 cm wide, in stockinette
    """
  with_tool(() => {
    printed = run_command("- --stitches 2 --rows 3", input: design).stdout
    expect printed.contains("Cast on 74 sts.\n")
    expect printed.contains(
      "  Row 13 (RS): k3, *k2tog, k4; rep from * to last 5 sts, k2tog, k3. [62]\n"
    )
    expect printed.contains("      body      20.0  (20)      30.0  (30)\n")
  })
}

test "a sleeve's increase doesn't share a strand with its motif's" with scenarios {
  vee = """
    motif vee
      m1 k2 k2tog
      k4
    piece sleeve
      arm: 2 cm long, 6 cm wide, to 8 cm wide, in vee
    """
  twig = """
    motif twig
      k1 p1 p2tog m1p
      k4
      k4
      k1 m1 k2tog k1
    piece sleeve
      arm: 2 cm long, 4 cm wide, to 8 cm wide, in twig
    """
  with_tool(() => {
    expect run_command("- --stitches 2 --rows 2", input: vee).stdout.contains("""
      arm: 4 rows in vee
        Row 1 (RS): k1, m1, k4, *m1, k2, k2tog; rep from * to last st, m1, k1.
            [16]
        Row 2 (WS): purl to end. [16]
        Row 3 (RS): k1, m1, k1, *m1, k2, k2tog; rep from * to last 2 sts, k1, m1,
            k1. [18]
        Row 4 (WS): purl to end. [18]
      """)
    expect run_command("- --stitches 2 --rows 2 --every-row", input: twig).stdout.contains("""
      arm: 4 rows in twig
        Row 1 (RS): k1, m1, k1, p1, p2tog, m1p, k1, p3, m1, k1. [12]
        Row 2 (WS): p1, m1p, p10, m1p, p1. [14]
        Row 3 (RS): k1, m1, k12, m1, k1. [16]
        Row 4 (WS): p1, m1p, (p2tog, m1p, p2) twice, p2tog, m1p, p4, m1p, p1. [18]
      """)
  })
}

test "a neck is measured and announced, and both shoulders' stitches are in the key"
    with scenarios {
  design = """
    piece front
      body: 1 cm long, 12 cm wide
      yoke: 2 cm long
      neck: 4 cm wide, 2 cm deep, 2 cm flat
    """
  with_tool(() => {
    printed = run_command("- --stitches 1 --rows 2", input: design).stdout
    expect printed.lines().any(line => line.words().list() == ["neck", "2.0", "(2)", "4.0", "(4)"])
    expect printed.count("The neck opens") == 1
    expect printed.contains("yoke: 4 rows in stockinette\n  The neck opens in row 3. ")
    expect printed.contains("\nk2tog: ") and printed.contains("\nssk: ")
  })
}

const rope = "motif rope, plus 2\n p2 k4\n p2 k4\n p2 c4f\n p2 k4\n p2 k4\n p2 k4\n"
const rib = "motif rib, plus 2\n k2 p2\n"
const moss = "motif moss, plus 1\n k1 p1\n p1 k1\n"

test "a panel is announced wherever it starts at its first row, and before a neck" with scenarios {
  design = """
    piece front
      hem: 1 cm long, 10 cm wide, panel rope
      body: 2 cm long, in moss
      yoke: 3 cm long, 12 cm wide
      neck: 4 cm wide, 1 cm deep
    """
  with_tool(() => {
    printed = run_command("- --stitches 2 --rows 2", input: rope + moss + design).stdout
    expect printed.count("the panel is") == 2
    expect printed.contains("""
      hem: 2 rows in stockinette, with panel rope
        From row 1, the panel is the middle 8 sts, with 7 on each side.
      """)
    expect printed.contains("\nbody: 4 rows in moss, with panel rope\n  Row 3 ")
    expect printed.contains("""
      yoke: 6 rows in moss, with panel rope
        From row 9, the panel is the middle 8 sts, with 9 on each side.
        The neck opens in row 11.
      """)
  })
}

test "a front with a panel is sewn to its plain back" with scenarios {
  design = """
    piece back
      hem: 2 cm long, 31 cm wide, in rib
      body: 20 cm long, 34 cm wide, in stockinette
    piece front
      hem: 2 cm long, 31 cm wide, in rib
      body: 20 cm long, 34 cm wide, in stockinette, panel rope, whole repeats
    sew back hem..body to front hem..body
    """
  expected = """
    body: 62 rows in stockinette, with panel rope
      From row 9, the panel is the middle 8 sts, with 31 on each side.
      Row 7 (RS): *k6, m1, k11, m1, k10, m1, k4; rep from * to last 2 sts, k2.
          [70]
      Row 8 (WS): purl to end. [70]
      Row 9 (RS): knit to panel, p2, k4, p2, knit to end. [70]
      Row 10 (WS): purl to panel, k2, p4, k2, purl to end. [70]
      Row 11 (RS): knit to panel, p2, c4f, p2, knit to end. [70]
      Row 12 (WS): purl to panel, k2, p4, k2, purl to end. [70]
      Rows 13-16: repeat rows 9-10 twice. [70]
      Rows 17-64: repeat rows 11-16 8 times. [70]
      Row 65 (RS): knit to panel, p2, c4f, p2, knit to end. [70]
      Row 66 (WS): purl to panel, k2, p4, k2, purl to end. [70]
      Row 67 (RS): knit to panel, p2, k4, p2, knit to end. [70]
      Row 68 (WS): purl to panel, k2, p4, k2, purl to end. [70]

    Bind off all 70 sts.

    Making up
    =========
    Sew back rows 1-68 to front rows 1-68, 68 rows each.
    """
  with_tool(() => {
    expect run_command("- --stitches 2 --rows 3", input: rib + rope + design).stdout
      .contains(expected)
  })
}

test "each of a panel's charts cycles through its own rows" with scenarios {
  design = """
    motif eye
      k2tog yo k1 yo ssk
      k5
      k1 yo s2kp yo k1
      k5
    motif twist, plus 1
      p1 c2b
      p1 k2
    piece front
      body: 9 cm long, 20 cm wide, in moss, panel twist eye rope, whole repeats
    """
  expected = """
    Cast on 43 sts.

    body: 30 rows in moss, with panel twist eye rope
      From row 1, the panel is the middle 17 sts, with 13 on each side.
      Row 1 (RS): *k1, p1; rep from * to 1 st before panel, k1, p1, c2b, p1,
          k2tog, yo, k1, yo, ssk, p2, k4, p2, *k1, p1; rep from * to last st, k1.
          [43]
      Row 2 (WS): p1, *p1, k1; rep from * to panel, k2, p4, k2, p5, k1, p2, k1,
          *k1, p1; rep from * to last st, p1. [43]
      Row 3 (RS): *k1, p1; rep from * to 1 st before panel, k1, p1, c2b, p1, k1,
          yo, s2kp, yo, k1, p2, c4f, p2, *k1, p1; rep from * to last st, k1. [43]
      Row 4 (WS): p1, *p1, k1; rep from * to panel, k2, p4, k2, p5, k1, p2, k1,
          *k1, p1; rep from * to last st, p1. [43]
      Row 5 (RS): *k1, p1; rep from * to 1 st before panel, k1, p1, c2b, p1,
          k2tog, yo, k1, yo, ssk, p2, k4, p2, *k1, p1; rep from * to last st, k1.
          [43]
      Row 6 (WS): p1, *p1, k1; rep from * to panel, k2, p4, k2, p5, k1, p2, k1,
          *k1, p1; rep from * to last st, p1. [43]
      Row 7 (RS): *k1, p1; rep from * to 1 st before panel, k1, p1, c2b, p1, k1,
          yo, s2kp, yo, k1, p2, k4, p2, *k1, p1; rep from * to last st, k1. [43]
      Row 8 (WS): p1, *p1, k1; rep from * to panel, k2, p4, k2, p5, k1, p2, k1,
          *k1, p1; rep from * to last st, p1. [43]
      Row 9 (RS): *k1, p1; rep from * to 1 st before panel, k1, p1, c2b, p1,
          k2tog, yo, k1, yo, ssk, p2, c4f, p2, *k1, p1; rep from * to last st, k1.
          [43]
      Row 10 (WS): p1, *p1, k1; rep from * to panel, k2, p4, k2, p5, k1, p2, k1,
          *k1, p1; rep from * to last st, p1. [43]
      Row 11 (RS): *k1, p1; rep from * to 1 st before panel, k1, p1, c2b, p1,
          k1, yo, s2kp, yo, k1, p2, k4, p2, *k1, p1; rep from * to last st, k1. [43]
      Row 12 (WS): p1, *p1, k1; rep from * to panel, k2, p4, k2, p5, k1, p2, k1,
          *k1, p1; rep from * to last st, p1. [43]
      Rows 13-24: repeat rows 1-12 once. [43]
      Rows 25-30: repeat rows 1-6 once. [43]

    Bind off all 43 sts.
    """
  with_tool(() => {
    expect run_command("- --stitches 2 --rows 3", input: moss + rope + design).stdout
      .contains(expected)
  })
}

test "a widening sleeve with a panel still folds" with scenarios {
  design = """
    piece sleeve
      arm: 24 cm long, 16 cm wide, to 28 cm wide, panel rope
    sew sleeve arm to sleeve arm
    """
  expected = """
    Cast on 34 sts.

    arm: 72 rows in stockinette, with panel rope
      From row 1, the panel is the middle 8 sts, with 13 on each side.
      Row 1 (RS): knit to panel, p2, k4, p2, knit to end. [34]
      Row 2 (WS): purl to panel, k2, p4, k2, purl to end. [34]
      Row 3 (RS): k1, m1, knit to panel, p2, c4f, p2, knit to last st, m1, k1.
          [36]
      Row 4 (WS): purl to panel, k2, p4, k2, purl to end. [36]
      Rows 5-8: repeat rows 1-2 twice. [36]
      Rows 9-68: repeat rows 3-8 10 times. [56]
      Row 69 (RS): k1, m1, knit to panel, p2, c4f, p2, knit to last st, m1, k1.
          [58]
      Row 70 (WS): purl to panel, k2, p4, k2, purl to end. [58]
      Row 71 (RS): knit to panel, p2, k4, p2, knit to end. [58]
      Row 72 (WS): purl to panel, k2, p4, k2, purl to end. [58]

    Bind off all 58 sts.
    """
  with_tool(() => {
    expect run_command("- --stitches 2 --rows 3", input: rope + design).stdout.contains(expected)
  })
}

test "a panel runs on over a new ground, which is refitted where the panel ends" with scenarios {
  design = """
    piece front
      body: 4 cm long, 12 cm wide, panel rope
      yoke: 4 cm long, 12 cm wide, in rib
      band: 2 cm long, no panel
    """
  expected = """
    Cast on 26 sts.

    body: 8 rows in stockinette, with panel rope
      From row 1, the panel is the middle 8 sts, with 9 on each side.
      Row 1 (RS): knit to panel, p2, k4, p2, knit to end. [26]
      Row 2 (WS): purl to panel, k2, p4, k2, purl to end. [26]
      Row 3 (RS): knit to panel, p2, c4f, p2, knit to end. [26]
      Row 4 (WS): purl to panel, k2, p4, k2, purl to end. [26]
      Rows 5-8: repeat rows 1-2 twice. [26]

    yoke: 8 rows in rib, with panel rope
      Row 9 (RS): k1, *p2, k2; rep from * to panel, p2, c4f, p2, *k2, p2; rep
          from * to last st, k1. [26]
      Row 10 (WS): p1, *k2, p2; rep from * to panel, k2, p4, k2, *p2, k2; rep
          from * to last st, p1. [26]
      Row 11 (RS): k1, *p2, k2; rep from * to panel, p2, k4, p2, *k2, p2; rep
          from * to last st, k1. [26]
      Row 12 (WS): p1, *k2, p2; rep from * to panel, k2, p4, k2, *p2, k2; rep
          from * to last st, p1. [26]
      Row 13 (RS): k1, *p2, k2; rep from * to panel, p2, k4, p2, *k2, p2; rep
          from * to last st, k1. [26]
      Row 14 (WS): p1, *k2, p2; rep from * to panel, k2, p4, k2, *p2, k2; rep
          from * to last st, p1. [26]
      Row 15 (RS): k1, *p2, k2; rep from * to panel, p2, c4f, p2, *k2, p2; rep
          from * to last st, k1. [26]
      Row 16 (WS): p1, *k2, p2; rep from * to panel, k2, p4, k2, *p2, k2; rep
          from * to last st, p1. [26]

    band: 4 rows in rib
      Row 17 (RS): *k7, m1, k5; rep from * to last 2 sts, k2. [28]
      Row 18 (WS): purl to end. [28]
      Row 19 (RS): k1, *k2, p2; rep from * to last 3 sts, k3. [28]
      Row 20 (WS): p1, *p2, k2; rep from * to last 3 sts, p3. [28]

    Bind off all 28 sts.
    """
  with_tool(() => {
    expect run_command("- --stitches 2 --rows 2", input: rib + rope + design).stdout
      .contains(expected)
  })
}

test "shaping and a neck cut through a panel" with scenarios {
  design = """
    piece front
      body: 2 cm long, 20 cm wide, in moss, panel rope rope
      underarm: bind off 1 cm
      raglan: 6 cm long, to 14 cm wide
      neck: 6 cm wide, 4 cm deep, 2 cm flat
    """
  expected = """
    Cast on 42 sts.

    body: 4 rows in moss, with panel rope rope
      From row 1, the panel is the middle 16 sts, with 13 on each side.
      Row 1 (RS): *k1, p1; rep from * to 1 st before panel, k1, p2, k4, p4, k4,
          p2, *k1, p1; rep from * to last st, k1. [42]
      Row 2 (WS): p1, *p1, k1; rep from * to panel, k2, p4, k4, p4, k2, *k1, p1;
          rep from * to last st, p1. [42]
      Row 3 (RS): *k1, p1; rep from * to 1 st before panel, k1, p2, c4f, p4,
          c4f, p2, *k1, p1; rep from * to last st, k1. [42]
      Row 4 (WS): p1, *p1, k1; rep from * to panel, k2, p4, k4, p4, k2, *k1, p1;
          rep from * to last st, p1. [42]

    underarm: 2 rows in moss, with panel rope rope
      Row 5 (RS): bind off 2 (1 st on needle), *p1, k1; rep from * to panel, p2,
          k4, p4, k4, p2, *k1, p1; rep from * to last st, k1. [40]
      Row 6 (WS): bind off 2 (1 st on needle), *p1, k1; rep from * to panel, k2,
          p4, k4, p4, k2, *k1, p1; rep from * to last st, p1. [38]

    raglan: 12 rows in moss, with panel rope rope
      The neck opens in row 11. From there, work each shoulder with its own ball.
      "End" and "last" then refer to the shoulder that you're on.
      Row 7 (RS): k1, ssk, *p1, k1; rep from * to panel, p2, k4, p4, k4, p2,
          *k1, p1; rep from * to last 3 sts, k2tog, k1. [36]
      Row 8 (WS): *p1, k1; rep from * to panel, k2, p4, k4, p4, k2, *k1, p1; rep
          from * to end. [36]
      Row 9 (RS): k1, *k1, p1; rep from * to 1 st before panel, k1, p2, c4f, p4,
          c4f, p2, *k1, p1; rep from * to last 2 sts, k2. [36]
      Row 10 (WS): *p1, k1; rep from * to panel, k2, p4, k4, p4, k2, *k1, p1;
          rep from * to end. [36]
      Row 11 (RS): k1, ssk, (k1, p1) 3 times, k1, p2, k4. Join a second ball:
          bind off 4 (1 st on needle), k3, p2, *k1, p1; rep from * to last 4 sts,
          k1, k2tog, k1. [15+15]
      Row 12 (WS): p1, *p1, k1; rep from * to panel, k2, p3, p1. Other ball: p1,
          p3, k2, *k1, p1; rep from * to last st, p1. [15+15]
      Row 13 (RS): k1, ssk, *p1, k1; rep from * to panel, p2, k1, k2tog, k1.
          Other ball: k1, ssk, k1, p2, *k1, p1; rep from * to last 3 sts, k2tog, k1.
          [13+13]
      Row 14 (WS): *p1, k1; rep from * to panel, k2, p2, p1. Other ball: p1, p2,
          k2, *k1, p1; rep from * to end. [13+13]
      Row 15 (RS): k1, *k1, p1; rep from * to 1 st before panel, k1, p2, k2tog,
          k1. Other ball: k1, ssk, p2, *k1, p1; rep from * to last 2 sts, k2.
          [12+12]
      Row 16 (WS): *p1, k1; rep from * to panel, k1, ssp, p1. Other ball: p1,
          p2tog, k1, *k1, p1; rep from * to end. [11+11]
      Row 17 (RS): k1, ssk, *k1, p1; rep from * to 1 st before panel, k1, p2,
          k1. Other ball: k1, p2, *k1, p1; rep from * to last 4 sts, k1, k2tog, k1.
          [10+10]
      Row 18 (WS): p1, *p1, k1; rep from * to last 3 sts, ssp, p1. Other ball:
          p1, p2tog, *k1, p1; rep from * to last st, p1. [9+9]

    Bind off all 18 sts, each shoulder with its own ball.
    """
  with_tool(() => {
    expect run_command("- --stitches 2 --rows 2", input: moss + rope + design).stdout
      .contains(expected)
  })
}

test "a piece can start as wide as its panel, and grow a ground" with scenarios {
  design = """
    motif vee
      m1 k2 k2tog
      k4
    piece gusset
      grow: 3 cm long, 4 cm wide, to 7 cm wide, in rib, panel vee vee
    """
  with_tool(() => {
    expect run_command("- --stitches 2 --rows 2 --every-row", input: rib + design).stdout
      .contains("""
        Cast on 10 sts.

        grow: 6 rows in rib, with panel vee vee
          From row 1, the panel is the middle 8 sts, with 1 on each side.
          Row 1 (RS): k1, m1, k4, m1, k2, k2tog, m1, k1. [12]
          Row 2 (WS): p12. [12]
          Row 3 (RS): k1, m1, k1, (m1, k2, k2tog) twice, k1, m1, k1. [14]
          Row 4 (WS): p14. [14]
          Row 5 (RS): k1, m1, k2, (m1, k2, k2tog) twice, k2, m1, k1. [16]
          Row 6 (WS): p1, k1, p12, k1, p1. [16]

        Bind off all 16 sts.
        """)
  })
}

test "a panel that's too wide is refused, as is a neck below the last ground" with scenarios {
  cuff = "piece cuff\n band: 4 cm long, 7 cm wide, panel rope rope"
  front = """
    piece front
      body: 20 cm long, 30 cm wide, panel rope
      yoke: 4 cm long, in moss
      neck: 12 cm wide, 6 cm deep
    """
  with_tool(() => {
    expect run_command("- --stitches 2 --rows 3", input: rope + cuff) == refused(
      1,
      "-:9: the panel is too wide at this gauge. It has 16 stitches, and this section has room for 14",
    )
    expect run_command("- --stitches 2 --rows 3", input: moss + rope + front) == refused(
      1,
      "-:14: the neck of front can't reach below yoke, where its last motif or width begins",
    )
  })
}

test "a neck that whole repeats would cut short is refused, with the depth that fits"
    with scenarios {
  front = "motif tall\n{" k\n".repeat(23)} p\n" + """
    piece front
      body: 20 cm long, 34 cm wide
      yoke: 11.5 cm long, in tall, whole repeats
      neck: 14 cm wide, 11 cm deep
    """
  with_tool(() => {
    expect run_command("- --stitches 2 --rows 3", input: front) == refused(
      1,
      "-:29: the neck of front needs 34 rows at this gauge, but it can't reach below yoke, where its last motif or width begins. That leaves 24 rows, so 8 cm deep would fit",
    )
  })
}

test "a neck that's stopped by a panel is told so" with scenarios {
  front = """
    piece front
      body: 20 cm long, 20 cm wide
      yoke: 2 cm long, panel rope
      neck: 6 cm wide, 5 cm deep
    """
  with_tool(() => {
    expect run_command("- --stitches 2 --rows 3", input: rope + front)
      == refused(1, "-:11: the neck of front can't reach below yoke, where its last panel begins")
  })
}

test "a piece is cast on in its color, and only a different one is a change" with scenarios {
  design = """
    piece back
      hem: 4 cm long, 31 cm wide, in rib, color navy
      body: 20 cm long, 34 cm wide, in stockinette, color white
      yoke: 4 cm long, color white
    """
  expected = """
    Cast on 64 sts in navy.

    hem: 12 rows in rib
      Row 1 (RS): k1, *k2, p2; rep from * to last 3 sts, k3. [64]
      Row 2 (WS): p1, *p2, k2; rep from * to last 3 sts, p3. [64]
      Rows 3-12: repeat rows 1-2 5 times. [64]

    body: 60 rows in stockinette
      Change to white.
      Row 13 (RS): *k6, m1, k11, m1, k10, m1, k4; rep from * to last 2 sts, k2.
          [70]
      Row 14 (WS): purl to end. [70]
      Row 15 (RS): knit to end. [70]
      Row 16 (WS): purl to end. [70]
      Rows 17-72: repeat rows 15-16 28 times. [70]

    yoke: 12 rows in stockinette
      Row 73 (RS): knit to end. [70]
      Row 74 (WS): purl to end. [70]
      Rows 75-84: repeat rows 73-74 5 times. [70]

    Bind off all 70 sts.
    """
  with_tool(() => {
    expect run_command("- --stitches 2 --rows 3", input: rib + design).stdout.contains(expected)
  })
}

test "stripes run on through a change of count, an underarm, shaping and a neck" with scenarios {
  design = """
    piece front
      hem: 2 cm long, 15 cm wide, in rib, stripes navy 3 white 2
      body: 2 cm long, 17 cm wide, in stockinette
      underarm: bind off 1 cm
      raglan: 4 cm long, to 11 cm wide
      neck: 5 cm wide, 2 cm deep
    """
  expected = """
    Cast on 32 sts in navy.

    hem: 4 rows in rib
      Row 1 (RS): k3, (p2, k2) 6 times, p2, k3. [32]
      Row 2 (WS): p3, (k2, p2) 6 times, k2, p3. [32]
      Row 3 (RS): k3, (p2, k2) 6 times, p2, k3. [32]
      Change to white.
      Row 4 (WS): p3, (k2, p2) 6 times, k2, p3. [32]

    body: 4 rows in stockinette
      Row 5 (RS): k5, m1, k7, m1, k8, m1, k7, m1, k5. [36]
      Change to navy.
      Row 6 (WS): p36. [36]
      Row 7 (RS): k36. [36]
      Row 8 (WS): p36. [36]

    underarm: 2 rows in stockinette
      Change to white.
      Row 9 (RS): bind off 2 (1 st on needle), k33. [34]
      Row 10 (WS): bind off 2 (1 st on needle), p31. [32]

    raglan: 8 rows in stockinette
      The neck opens in row 15. From there, work each shoulder with its own ball.
      "End" and "last" then refer to the shoulder that you're on.
      Change to navy.
      Row 11 (RS): k1, ssk, k26, k2tog, k1. [30]
      Row 12 (WS): p30. [30]
      Row 13 (RS): k1, ssk, k24, k2tog, k1. [28]
      Change to white.
      Row 14 (WS): p28. [28]
      Row 15 (RS): k1, ssk, k8. Join a second ball: bind off 6 (1 st on needle),
          k7, k2tog, k1. [10+10]
      Change to navy.
      Row 16 (WS): p10. Other ball: p10. [10+10]
      Row 17 (RS): k1, ssk, k4, k2tog, k1. Other ball: k1, ssk, k4, k2tog, k1.
          [8+8]
      Row 18 (WS): p5, ssp, p1. Other ball: p1, p2tog, p5. [7+7]

    Bind off all 14 sts, each shoulder with its own ball.
    """
  with_tool(() => {
    expect run_command("- --stitches 2 --rows 2 --every-row", input: rib + design).stdout
      .contains(expected)
  })
}

test "stripes start afresh where they're given again" with scenarios {
  design = """
    piece scarf
      end: 4 cm long, 10 cm wide, stripes red 2 grey 1 red 2
      middle: 2 cm long, stripes red 2 grey 1 red 2
      tip: 2 cm long, color grey
    """
  expected = """
    Cast on 22 sts in red.

    end: 8 rows in stockinette
      Row 1 (RS): k22. [22]
      Row 2 (WS): p22. [22]
      Change to grey.
      Row 3 (RS): k22. [22]
      Change to red.
      Row 4 (WS): p22. [22]
      Row 5 (RS): k22. [22]
      Row 6 (WS): p22. [22]
      Row 7 (RS): k22. [22]
      Change to grey.
      Row 8 (WS): p22. [22]

    middle: 4 rows in stockinette
      Change to red.
      Row 9 (RS): k22. [22]
      Row 10 (WS): p22. [22]
      Change to grey.
      Row 11 (RS): k22. [22]
      Change to red.
      Row 12 (WS): p22. [22]

    tip: 4 rows in stockinette
      Change to grey.
      Row 13 (RS): k22. [22]
      Row 14 (WS): p22. [22]
      Row 15 (RS): k22. [22]
      Row 16 (WS): p22. [22]

    Bind off all 22 sts.
    """
  with_tool(() => {
    expect run_command("- --stitches 2 --rows 2 --every-row", input: design).stdout
      .contains(expected)
  })
}

test "a change of color comes after the notes, and another piece has no color" with scenarios {
  design = """
    piece front
      body: 2 cm long, 16 cm wide
      yoke: 3 cm long, panel rope, stripes green 4 cream 2
      neck: 6 cm wide, 1 cm deep
    piece pocket
      flap: 3 cm long, 8 cm wide
    """
  expected = """
    Cast on 34 sts.

    body: 4 rows in stockinette
      Row 1 (RS): knit to end. [34]
      Row 2 (WS): purl to end. [34]
      Row 3 (RS): knit to end. [34]
      Row 4 (WS): purl to end. [34]

    yoke: 6 rows in stockinette, with panel rope
      From row 5, the panel is the middle 8 sts, with 13 on each side.
      The neck opens in row 9. From there, work each shoulder with its own ball.
      "End" and "last" then refer to the shoulder that you're on.
      Change to green.
      Row 5 (RS): knit to panel, p2, k4, p2, knit to end. [34]
      Row 6 (WS): purl to panel, k2, p4, k2, purl to end. [34]
      Row 7 (RS): knit to panel, p2, c4f, p2, knit to end. [34]
      Row 8 (WS): purl to panel, k2, p4, k2, purl to end. [34]
      Change to cream.
      Row 9 (RS): k11. Join a second ball: bind off 12 (1 st on needle), knit to
          end. [11+11]
      Row 10 (WS): purl to end. Other ball: purl to end. [11+11]

    Bind off all 22 sts, each shoulder with its own ball.

    pocket
    ======
    Cast on 18 sts.

    flap: 6 rows in stockinette
      Row 1 (RS): knit to end. [18]
      Row 2 (WS): purl to end. [18]
      Rows 3-6: repeat rows 1-2 twice. [18]

    Bind off all 18 sts.
    """
  with_tool(() => {
    expect run_command("- --stitches 2 --rows 2", input: rope + design).stdout.contains(expected)
  })
}

test "rows still fold within a stripe" with scenarios {
  design = """
    piece sleeve
      cuff: 2 cm long, 14 cm wide, stripes navy 1 white 1 red 40
      arm: 6 cm long, to 18 cm wide
    """
  expected = """
    Cast on 30 sts in navy.

    cuff: 4 rows in stockinette
      Row 1 (RS): knit to end. [30]
      Change to white.
      Row 2 (WS): purl to end. [30]
      Change to red.
      Row 3 (RS): knit to end. [30]
      Row 4 (WS): purl to end. [30]

    arm: 12 rows in stockinette
      Row 5 (RS): k1, m1, knit to last st, m1, k1. [32]
      Row 6 (WS): purl to end. [32]
      Row 7 (RS): knit to end. [32]
      Row 8 (WS): purl to end. [32]
      Rows 9-12: repeat rows 5-6 twice. [36]
      Row 13 (RS): knit to end. [36]
      Row 14 (WS): purl to end. [36]
      Row 15 (RS): k1, m1, knit to last st, m1, k1. [38]
      Row 16 (WS): purl to end. [38]

    Bind off all 38 sts.
    """
  with_tool(() => {
    expect run_command("- --stitches 2 --rows 2", input: design).stdout.contains(expected)
  })
}

test "a repeat doesn't lead to another color's change by way of a second repeat" with scenarios {
  design = """
    piece a
      hem: 2 cm long, 10 cm wide, color red
      body: 8 cm long, stripes navy 6 white 4
    """
  expected = """
    body: 24 rows in stockinette
      Change to navy.
      Row 7 (RS): knit to end. [22]
      Row 8 (WS): purl to end. [22]
      Rows 9-12: repeat rows 7-8 twice. [22]
      Change to white.
      Row 13 (RS): knit to end. [22]
      Row 14 (WS): purl to end. [22]
      Row 15 (RS): knit to end. [22]
      Row 16 (WS): purl to end. [22]
      Change to navy.
      Rows 17-22: repeat rows 7-8 3 times. [22]
      Change to white.
      Rows 23-26: repeat rows 13-14 twice. [22]
      Change to navy.
      Rows 27-30: repeat rows 7-8 twice. [22]

    Bind off all 22 sts.
    """
  with_tool(() => {
    expect run_command("- --stitches 2 --rows 3", input: design).stdout.contains(expected)
  })
}

test "one stripe, a stripe of no rows, and a color beside stripes are refused" with scenarios {
  hem = "piece back\n hem: 4 cm long, 30 cm wide"
  with_tool(() => {
    for (rest, message) in [
      (
        "\n body: 20 cm long, stripes navy 4",
        `-:3: stripes need two or more colors, each with its rows, as in "stripes navy 4 white 2"`,
      ),
      (
        ", stripes navy 4 white 0",
        `-:2: expected a whole number of rows from 1 to 10000, but found "0"`,
      ),
      (", color navy, stripes navy 4 white 2", "-:2: the color is given twice"),
    ] {
      expect run_command("- --stitches 2 --rows 3", input: hem + rest) == refused(1, message)
    }
  })
}

test "a # in a color's name is part of it, and the rest of the line still counts" with scenarios {
  design = """
    #shades from the ball band
    piece a # a swatch
      hem: 2 cm long, 10 cm wide, color drops#12 #
      #the main part
      body: 2 cm long, color drops#7, to 12 cm wide  # was #8
    """
  expected = """
    Cast on 22 sts in drops#12.

    hem: 6 rows in stockinette
      Row 1 (RS): knit to end. [22]
      Row 2 (WS): purl to end. [22]
      Rows 3-6: repeat rows 1-2 twice. [22]

    body: 6 rows in stockinette
      Change to drops#7.
      Row 7 (RS): k1, m1, knit to last st, m1, k1. [24]
      Row 8 (WS): purl to end. [24]
      Row 9 (RS): knit to end. [24]
      Row 10 (WS): purl to end. [24]
      Row 11 (RS): k1, m1, knit to last st, m1, k1. [26]
      Row 12 (WS): purl to end. [26]

    Bind off all 26 sts.
    """
  with_tool(() => {
    expect run_command("- --stitches 2 --rows 3", input: design).stdout.contains(expected)
  })
}

test "--size picks the measurements" with scenarios {
  design = "sizes S L\npiece scarf\n  all: 9 cm long, 10/20 cm wide"
  with_tool(() => {
    printed = run_command("- --stitches 2 --rows 3 --size L", input: design).stdout
    expect printed.starts_with("Knitting pattern, size L\n") and printed.contains("Cast on 42 sts.")
  })
}

test "two sizes with a comma between them aren't read as one decimal" with scenarios {
  design = "sizes 4y 6y\npiece back\n  hem: 4 cm long, 31,33 cm wide"
  with_tool(() => {
    expect run_command("- --stitches 2 --rows 3 --size 6y", input: design)
      == refused(1, "-:3: 31,33 is unclear. Write 31/33 for one per size, or 31.33 for a decimal")
  })
}

test "decimal commas still work with sizes, and a neck may lose two rows" with scenarios {
  design = """
    sizes 4y 6y
    motif four
      k
      k
      p
      p
    piece front
      body: 2,25/2,75 cm long, 15,5 cm wide
      yoke: 2,9 cm long, in four, whole repeats
      neck: 6 cm wide, 2,5 cm deep
    """
  with_tool(() => {
    expect run_command("- --stitches 2 --rows 2 --size 6y", input: design).stdout.contains("""
      front  body       3.0  (2.75)    15.5  (15.5)
             yoke       2.0  (2.9)     15.5  (15.5)
             in all     5.0
             neck       2.0  (2.5)      6.5  (6)
      """)
  })
}

test "a mistake in the design is reported with its line, and nothing is printed" with scenarios {
  with_tool(() => {
    write_file("bad", "motif lace\n  k2 yo\n")
    expect run_command("bad --stitches 2 --rows 3") == refused(
      1,
      "bad:2: this row uses 2 stitches but makes 3, and a motif has to keep its count",
    )
    write_file("latin", [u8(0xe4)])
    expect run_command("latin --stitches 2 --rows 3") == refused(1, "latin: it isn't UTF-8 text")
  })
}

test "a wrong command line exits with 2" with scenarios {
  with_tool(() => {
    expect run_command("x --stitches 2 --rows 3") == refused(2, `"x": no such file or folder`)
    expect run_command("patch --stitches 2").exit_code == 2
    for gauge in ["22", "0", "many"] {
      expect run_command("patch --stitches {gauge} --rows 3") == refused(
        2,
        "--stitches is counted over 1 cm, so it has to be above 0 and at most 10, with at most 3 decimals",
      )
    }
  })
}

test "a damaged design is compiled or refused, and never panics" (position: u16, new_byte: u8?) {
  var bytes = copy patch.bytes
  index = Int(position) % bytes.size
  if new_byte is some(byte) { bytes[index] = byte } else { bytes.truncate(index) }
  gauge = Gauge { stitches: 1.5, rows: 2 }
  design = read_design(bytes.utf8_lossy()) catch _ { return }
  pieces = compile(design, gauge) catch _ { return }
  expect pattern_text(design, gauge, pieces, :compact).contains("Bind off all")
}
