// What the command prints for widths, shaping and seams.
import server/scenarios { run_command }
import ../main { with_tool }

test "edges that would round apart are given the same rows" with scenarios {
  design = """
    piece back
      hem: 3.7 cm long, 30 cm wide
      body: 17.1 cm long
    piece front
      frill: 2 cm long, 30 cm wide
      body: 20.8 cm long
    sew back hem..body to front body
    """
  with_tool(() => {
    expect run_command("- --stitches 2 --rows 3", input: design).stdout
      .contains("Sew back rows 1-64 to front rows 7-70, 64 rows each.\n")
  })
}

test "a body is decreased to its own width above a hem that was rounded up" with scenarios {
  design = """
    motif wide
      k12 p12
    piece back
      hem: 4 cm long, 30 cm wide, in wide
      body: 20 cm long, 30 cm wide, in stockinette
    """
  with_tool(() => {
    printed = run_command("- --stitches 2 --rows 3", input: design).stdout
    expect printed.contains("Cast on 74 sts.\n")
    expect printed.contains(
      "  Row 13 (RS): k3, *k2tog, k4; rep from * to last 5 sts, k2tog, k3. [62]\n"
    )
    expect printed.contains("      body      20.0  (20)      30.0  (30)\n")
  })
}

test "a sleeve's increase doesn't share a strand with its motif's" with scenarios {
  vee = """
    motif vee
      m1 k2 k2tog
      k4
    piece sleeve
      arm: 2 cm long, 6 cm wide, to 8 cm wide, in vee
    """
  twig = """
    motif twig
      k1 p1 p2tog m1p
      k4
      k4
      k1 m1 k2tog k1
    piece sleeve
      arm: 2 cm long, 4 cm wide, to 8 cm wide, in twig
    """
  with_tool(() => {
    expect run_command("- --stitches 2 --rows 2", input: vee).stdout.contains("""
      arm: 4 rows in vee
        Row 1 (RS): k1, m1, k4, *m1, k2, k2tog; rep from * to last st, m1, k1.
            [16]
        Row 2 (WS): purl to end. [16]
        Row 3 (RS): k1, m1, k1, *m1, k2, k2tog; rep from * to last 2 sts, k1, m1,
            k1. [18]
        Row 4 (WS): purl to end. [18]
      """)
    expect run_command("- --stitches 2 --rows 2 --every-row", input: twig).stdout.contains("""
      arm: 4 rows in twig
        Row 1 (RS): k1, m1, k1, p1, p2tog, m1p, k1, p3, m1, k1. [12]
        Row 2 (WS): p1, m1p, p10, m1p, p1. [14]
        Row 3 (RS): k1, m1, k12, m1, k1. [16]
        Row 4 (WS): p1, m1p, (p2tog, m1p, p2) twice, p2tog, m1p, p4, m1p, p1. [18]
      """)
  })
}
