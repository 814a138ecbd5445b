// What the command prints for widths, shaping and seams.
import server/scenarios { run_command }
import ../main { refused, with_tool }

test "edges that would round apart are given the same rows" with scenarios {
  design = """
    piece back
      hem: 3.7 cm long, 30 cm wide
      body: 17.1 cm long
    piece front
      frill: 2 cm long, 30 cm wide
      body: 20.8 cm long
    sew back hem..body to front body
    """
  with_tool(() => {
    expect run_command("- --stitches 2 --rows 3", input: design).stdout
      .contains("Sew back rows 1-64 to front rows 7-70, 64 rows each.\n")
  })
}

test "a body is decreased to its own width above a hem that was rounded up" with scenarios {
  design = """
    motif wide
      k12 p12
    piece back
      hem: 4 cm long, 30 cm wide, in wide
      body: 20 cm long, 30 cm wide, in stockinette
    """
  with_tool(() => {
    printed = run_command("- --stitches 2 --rows 3", input: design).stdout
    expect printed.contains("Cast on 74 sts.\n")
    expect printed.contains(
      "  Row 13 (RS): k3, *k2tog, k4; rep from * to last 5 sts, k2tog, k3. [62]\n"
    )
    expect printed.contains("      body      20.0  (20)      30.0  (30)\n")
  })
}

test "a sleeve's increase doesn't share a strand with its motif's" with scenarios {
  vee = """
    motif vee
      m1 k2 k2tog
      k4
    piece sleeve
      arm: 2 cm long, 6 cm wide, to 8 cm wide, in vee
    """
  twig = """
    motif twig
      k1 p1 p2tog m1p
      k4
      k4
      k1 m1 k2tog k1
    piece sleeve
      arm: 2 cm long, 4 cm wide, to 8 cm wide, in twig
    """
  with_tool(() => {
    expect run_command("- --stitches 2 --rows 2", input: vee).stdout.contains("""
      arm: 4 rows in vee
        Row 1 (RS): k1, m1, k4, *m1, k2, k2tog; rep from * to last st, m1, k1.
            [16]
        Row 2 (WS): purl to end. [16]
        Row 3 (RS): k1, m1, k1, *m1, k2, k2tog; rep from * to last 2 sts, k1, m1,
            k1. [18]
        Row 4 (WS): purl to end. [18]
      """)
    expect run_command("- --stitches 2 --rows 2 --every-row", input: twig).stdout.contains("""
      arm: 4 rows in twig
        Row 1 (RS): k1, m1, k1, p1, p2tog, m1p, k1, p3, m1, k1. [12]
        Row 2 (WS): p1, m1p, p10, m1p, p1. [14]
        Row 3 (RS): k1, m1, k12, m1, k1. [16]
        Row 4 (WS): p1, m1p, (p2tog, m1p, p2) twice, p2tog, m1p, p4, m1p, p1. [18]
      """)
  })
}

test "steep edges are cast on and bound off in steps, down to a point" with scenarios {
  design = """
    motif fan
      k2tog x2 (yo k1) x4 ssk x2
      p12
    piece gore
      flare: 2 cm long, 12 cm wide, to 19 cm wide, in fan
      tip: 3 cm long, to 0 cm wide
    """
  expected = """
    Cast on 26 sts.

    flare: 4 rows in fan
      Row 1 (RS): k1, *k2tog twice, (yo, k1) 4 times, ssk twice; rep from * to
          last st, k1, cast on 4. [30]
      Row 2 (WS): p1, knit to last st, p1, cast on 4. [34]
      Row 3 (RS): k5, *k2tog twice, (yo, k1) 4 times, ssk twice; rep from * to
          last 5 sts, k5, cast on 3. [37]
      Row 4 (WS): p1, knit to last st, p1, cast on 3. [40]

    tip: 6 rows in fan
      Row 5 (RS): bind off 6 (1 st on needle), k1, *k2tog twice, (yo, k1) 4
          times, ssk twice; rep from * to last 8 sts, k2tog twice, yo, k1, yo, k3.
          [34]
      Row 6 (WS): bind off 6 (1 st on needle), knit to last st, p1. [28]
      Row 7 (RS): bind off 7 (1 st on needle), (yo, k1) twice, ssk twice, k2tog
          twice, (yo, k1) 4 times, ssk twice, k2. [21]
      Row 8 (WS): bind off 7 (1 st on needle), knit to last st, p1. [14]
      Row 9 (RS): bind off 6 (1 st on needle), k2tog twice, *yo, k1; rep from *
          to last st, k1. [8]
      Row 10 (WS): bind off 6 (1 st on needle), p1. [2]

    Bind off all 2 sts.
    """
  with_tool(() => {
    expect run_command("- --stitches 2 --rows 2", input: design).stdout.contains(expected)
  })
}

test "a plain hem gives way, and whole repeats of garter stitch keep their rows" with scenarios {
  design = """
    motif garter
      k
      p
    piece back
      hem: 3.7 cm long, 10 cm wide
      body: 9.1 cm long, in garter, whole repeats
    piece front
      all: 12.8 cm long, 10 cm wide, in garter, whole repeats
    sew back hem..body to front all
    """
  expected = """
    Cast on 22 sts.

    hem: 10 rows in stockinette
      Row 1 (RS): knit to end. [22]
      Row 2 (WS): purl to end. [22]
      Rows 3-10: repeat rows 1-2 4 times. [22]

    body: 28 rows in garter
      Row 11 (RS): knit to end. [22]
      Row 12 (WS): p1, knit to last st, p1. [22]
      Rows 13-38: repeat rows 11-12 13 times. [22]

    Bind off all 22 sts.

    front
    =====
    Cast on 22 sts.

    all: 38 rows in garter
      Row 1 (RS): knit to end. [22]
      Row 2 (WS): p1, knit to last st, p1. [22]
      Rows 3-38: repeat rows 1-2 18 times. [22]

    Bind off all 22 sts.

    Making up
    =========
    Sew back rows 1-38 to front rows 1-38, 38 rows each.
    """
  with_tool(() => {
    expect run_command("- --stitches 2 --rows 3", input: design).stdout.contains(expected)
  })
}

test "edges that are given different lengths aren't sewn together" with scenarios {
  design = """
    piece back
      body: 20 cm long, 30 cm wide
    piece front
      body: 21 cm long, 30 cm wide
    sew back body to front body
    """
  with_tool(() => {
    expect run_command("- --stitches 2 --rows 3", input: design) == refused(
      1,
      "-:5: these edges have to be equally long, but back body is 20 cm and front body is 21 cm",
    )
  })
}
