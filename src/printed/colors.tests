// What the command prints for colors and stripes.
import server/scenarios { run_command }
import ../main { refused, with_tool }
import ../testing/helpers { rib, rope }

test "a piece is cast on in its color, and only a different one is a change" with scenarios {
  design = """
    piece back
      hem: 4 cm long, 31 cm wide, in rib, color navy
      body: 20 cm long, 34 cm wide, in stockinette, color white
      yoke: 4 cm long, color white
    """
  expected = """
    Cast on 64 sts in navy.

    hem: 12 rows in rib
      Row 1 (RS): k1, *k2, p2; rep from * to last 3 sts, k3. [64]
      Row 2 (WS): p1, *p2, k2; rep from * to last 3 sts, p3. [64]
      Rows 3-12: repeat rows 1-2 5 times. [64]

    body: 60 rows in stockinette
      Change to white.
      Row 13 (RS): *k6, m1, k11, m1, k10, m1, k4; rep from * to last 2 sts, k2.
          [70]
      Row 14 (WS): purl to end. [70]
      Row 15 (RS): knit to end. [70]
      Row 16 (WS): purl to end. [70]
      Rows 17-72: repeat rows 15-16 28 times. [70]

    yoke: 12 rows in stockinette
      Row 73 (RS): knit to end. [70]
      Row 74 (WS): purl to end. [70]
      Rows 75-84: repeat rows 73-74 5 times. [70]

    Bind off all 70 sts.
    """
  with_tool(() => {
    expect run_command("- --stitches 2 --rows 3", input: rib + design).stdout.contains(expected)
  })
}

test "stripes run on through a change of count, an underarm, shaping and a neck" with scenarios {
  design = """
    piece front
      hem: 2 cm long, 15 cm wide, in rib, stripes navy 3 white 2
      body: 2 cm long, 17 cm wide, in stockinette
      underarm: bind off 1 cm
      raglan: 4 cm long, to 11 cm wide
      neck: 5 cm wide, 2 cm deep
    """
  expected = """
    Cast on 32 sts in navy.

    hem: 4 rows in rib
      Row 1 (RS): k3, (p2, k2) 6 times, p2, k3. [32]
      Row 2 (WS): p3, (k2, p2) 6 times, k2, p3. [32]
      Row 3 (RS): k3, (p2, k2) 6 times, p2, k3. [32]
      Change to white.
      Row 4 (WS): p3, (k2, p2) 6 times, k2, p3. [32]

    body: 4 rows in stockinette
      Row 5 (RS): k5, m1, k7, m1, k8, m1, k7, m1, k5. [36]
      Change to navy.
      Row 6 (WS): p36. [36]
      Row 7 (RS): k36. [36]
      Row 8 (WS): p36. [36]

    underarm: 2 rows in stockinette
      Change to white.
      Row 9 (RS): bind off 2 (1 st on needle), k33. [34]
      Row 10 (WS): bind off 2 (1 st on needle), p31. [32]

    raglan: 8 rows in stockinette
      The neck opens in row 15. From there, work each shoulder with its own ball.
      "End" and "last" then refer to the shoulder that you're on.
      Change to navy.
      Row 11 (RS): k1, ssk, k26, k2tog, k1. [30]
      Row 12 (WS): p30. [30]
      Row 13 (RS): k1, ssk, k24, k2tog, k1. [28]
      Change to white.
      Row 14 (WS): p28. [28]
      Row 15 (RS): k1, ssk, k8. Join a second ball: bind off 6 (1 st on needle),
          k7, k2tog, k1. [10+10]
      Change to navy.
      Row 16 (WS): p10. Other ball: p10. [10+10]
      Row 17 (RS): k1, ssk, k4, k2tog, k1. Other ball: k1, ssk, k4, k2tog, k1.
          [8+8]
      Row 18 (WS): p5, ssp, p1. Other ball: p1, p2tog, p5. [7+7]

    Bind off all 14 sts, each shoulder with its own ball.
    """
  with_tool(() => {
    expect run_command("- --stitches 2 --rows 2 --every-row", input: rib + design).stdout
      .contains(expected)
  })
}

test "stripes start afresh where they're given again" with scenarios {
  design = """
    piece scarf
      end: 4 cm long, 10 cm wide, stripes red 2 grey 1 red 2
      middle: 2 cm long, stripes red 2 grey 1 red 2
      tip: 2 cm long, color grey
    """
  expected = """
    Cast on 22 sts in red.

    end: 8 rows in stockinette
      Row 1 (RS): k22. [22]
      Row 2 (WS): p22. [22]
      Change to grey.
      Row 3 (RS): k22. [22]
      Change to red.
      Row 4 (WS): p22. [22]
      Row 5 (RS): k22. [22]
      Row 6 (WS): p22. [22]
      Row 7 (RS): k22. [22]
      Change to grey.
      Row 8 (WS): p22. [22]

    middle: 4 rows in stockinette
      Change to red.
      Row 9 (RS): k22. [22]
      Row 10 (WS): p22. [22]
      Change to grey.
      Row 11 (RS): k22. [22]
      Change to red.
      Row 12 (WS): p22. [22]

    tip: 4 rows in stockinette
      Change to grey.
      Row 13 (RS): k22. [22]
      Row 14 (WS): p22. [22]
      Row 15 (RS): k22. [22]
      Row 16 (WS): p22. [22]

    Bind off all 22 sts.
    """
  with_tool(() => {
    expect run_command("- --stitches 2 --rows 2 --every-row", input: design).stdout
      .contains(expected)
  })
}

test "a change of color comes after the notes, and another piece has no color" with scenarios {
  design = """
    piece front
      body: 2 cm long, 16 cm wide
      yoke: 3 cm long, panel rope, stripes green 4 cream 2
      neck: 6 cm wide, 1 cm deep
    piece pocket
      flap: 3 cm long, 8 cm wide
    """
  expected = """
    Cast on 34 sts.

    body: 4 rows in stockinette
      Row 1 (RS): knit to end. [34]
      Row 2 (WS): purl to end. [34]
      Row 3 (RS): knit to end. [34]
      Row 4 (WS): purl to end. [34]

    yoke: 6 rows in stockinette, with panel rope
      From row 5, the panel is the middle 8 sts, with 13 on each side.
      The neck opens in row 9. From there, work each shoulder with its own ball.
      "End" and "last" then refer to the shoulder that you're on.
      Change to green.
      Row 5 (RS): knit to panel, p2, k4, p2, knit to end. [34]
      Row 6 (WS): purl to panel, k2, p4, k2, purl to end. [34]
      Row 7 (RS): knit to panel, p2, c4f, p2, knit to end. [34]
      Row 8 (WS): purl to panel, k2, p4, k2, purl to end. [34]
      Change to cream.
      Row 9 (RS): k11. Join a second ball: bind off 12 (1 st on needle), knit to
          end. [11+11]
      Row 10 (WS): purl to end. Other ball: purl to end. [11+11]

    Bind off all 22 sts, each shoulder with its own ball.

    pocket
    ======
    Cast on 18 sts.

    flap: 6 rows in stockinette
      Row 1 (RS): knit to end. [18]
      Row 2 (WS): purl to end. [18]
      Rows 3-6: repeat rows 1-2 twice. [18]

    Bind off all 18 sts.
    """
  with_tool(() => {
    expect run_command("- --stitches 2 --rows 2", input: rope + design).stdout.contains(expected)
  })
}

test "rows still fold within a stripe" with scenarios {
  design = """
    piece sleeve
      cuff: 2 cm long, 14 cm wide, stripes navy 1 white 1 red 40
      arm: 6 cm long, to 18 cm wide
    """
  expected = """
    Cast on 30 sts in navy.

    cuff: 4 rows in stockinette
      Row 1 (RS): knit to end. [30]
      Change to white.
      Row 2 (WS): purl to end. [30]
      Change to red.
      Row 3 (RS): knit to end. [30]
      Row 4 (WS): purl to end. [30]

    arm: 12 rows in stockinette
      Row 5 (RS): k1, m1, knit to last st, m1, k1. [32]
      Row 6 (WS): purl to end. [32]
      Row 7 (RS): knit to end. [32]
      Row 8 (WS): purl to end. [32]
      Rows 9-12: repeat rows 5-6 twice. [36]
      Row 13 (RS): knit to end. [36]
      Row 14 (WS): purl to end. [36]
      Row 15 (RS): k1, m1, knit to last st, m1, k1. [38]
      Row 16 (WS): purl to end. [38]

    Bind off all 38 sts.
    """
  with_tool(() => {
    expect run_command("- --stitches 2 --rows 2", input: design).stdout.contains(expected)
  })
}

test "a repeat doesn't lead to another color's change by way of a second repeat" with scenarios {
  design = """
    piece a
      hem: 2 cm long, 10 cm wide, color red
      body: 8 cm long, stripes navy 6 white 4
    """
  expected = """
    body: 24 rows in stockinette
      Change to navy.
      Row 7 (RS): knit to end. [22]
      Row 8 (WS): purl to end. [22]
      Rows 9-12: repeat rows 7-8 twice. [22]
      Change to white.
      Row 13 (RS): knit to end. [22]
      Row 14 (WS): purl to end. [22]
      Row 15 (RS): knit to end. [22]
      Row 16 (WS): purl to end. [22]
      Change to navy.
      Rows 17-22: repeat rows 7-8 3 times. [22]
      Change to white.
      Rows 23-26: repeat rows 13-14 twice. [22]
      Change to navy.
      Rows 27-30: repeat rows 7-8 twice. [22]

    Bind off all 22 sts.
    """
  with_tool(() => {
    expect run_command("- --stitches 2 --rows 3", input: design).stdout.contains(expected)
  })
}

test "one stripe, a stripe of no rows, and a color beside stripes are refused" with scenarios {
  hem = "piece back\n hem: 4 cm long, 30 cm wide"
  with_tool(() => {
    for (rest, message) in [
      (
        "\n body: 20 cm long, stripes navy 4",
        `-:3: stripes need two or more colors, each with its rows, as in "stripes navy 4 white 2"`,
      ),
      (
        ", stripes navy 4 white 0",
        `-:2: expected a whole number of rows from 1 to 10000, but found "0"`,
      ),
      (", color navy, stripes navy 4 white 2", "-:2: the color is given twice"),
    ] {
      expect run_command("- --stitches 2 --rows 3", input: hem + rest) == refused(1, message)
    }
  })
}

test "a # in a color's name is part of it, and the rest of the line still counts" with scenarios {
  design = """
    #shades from the ball band
    piece a # a swatch
      hem: 2 cm long, 10 cm wide, color drops#12 #
      #the main part
      body: 2 cm long, color drops#7, to 12 cm wide  # was #8
    """
  expected = """
    Cast on 22 sts in drops#12.

    hem: 6 rows in stockinette
      Row 1 (RS): knit to end. [22]
      Row 2 (WS): purl to end. [22]
      Rows 3-6: repeat rows 1-2 twice. [22]

    body: 6 rows in stockinette
      Change to drops#7.
      Row 7 (RS): k1, m1, knit to last st, m1, k1. [24]
      Row 8 (WS): purl to end. [24]
      Row 9 (RS): knit to end. [24]
      Row 10 (WS): purl to end. [24]
      Row 11 (RS): k1, m1, knit to last st, m1, k1. [26]
      Row 12 (WS): purl to end. [26]

    Bind off all 26 sts.
    """
  with_tool(() => {
    expect run_command("- --stitches 2 --rows 3", input: design).stdout.contains(expected)
  })
}
