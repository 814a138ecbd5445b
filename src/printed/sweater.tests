// All that the command prints for a small sweater.
import server/scenarios { CommandResult, run_command }
import ../main { with_tool }

test "a sweater has its measurements, its pieces, its seams and a key" with scenarios {
  design = """
    title Doll's sweater
    sizes S,L
    motif rib, plus 2
      k2 p2
    piece back
      hem: 1 cm long, 11/13 cm wide, in rib
      body: 4/5 cm long, 12/14 cm wide, in stockinette
      yoke: 4 cm long
    piece front, like back
      neck: 6 cm wide, 2 cm deep
    piece sleeve, make 2
      arm: 5/6 cm long, 6 cm wide, to 8 cm wide
    sew back hem..body to front hem..body
    sew sleeve arm to sleeve arm
    """
  expected = """
    Doll's sweater, size L
    ======================
    Gauge: 2.2 stitches and 3 rows per cm.
    Every piece is knitted flat, from the bottom up. The number in square brackets
    is the stitch count after that line.

    Finished measurements
    =====================
    In cm, without the stitch at each edge that goes into a seam.

                    length  (asked)       width  (asked)
    back    hem        1.3  (1)            13.6  (13)
            body       5.3  (5)            14.1  (14)
            yoke       4.0  (4)            14.1  (14)
            in all    10.7
    front   hem        1.3  (1)            13.6  (13)
            body       5.3  (5)            14.1  (14)
            yoke       4.0  (4)            14.1  (14)
            in all    10.7
            neck       2.0  (2)             5.9  (6)
    sleeve  arm        6.0  (6)      5.9 to 7.7  (6 to 8)
            in all     6.0

    back
    ====
    Cast on 32 sts.

    hem: 4 rows in rib
      Row 1 (RS): k1, *k2, p2; rep from * to last 3 sts, k3. [32]
      Row 2 (WS): p1, *p2, k2; rep from * to last 3 sts, p3. [32]
      Row 3 (RS): k1, *k2, p2; rep from * to last 3 sts, k3. [32]
      Row 4 (WS): p1, *p2, k2; rep from * to last 3 sts, p3. [32]

    body: 16 rows in stockinette
      Row 5 (RS): k16, m1, k16. [33]
      Row 6 (WS): purl to end. [33]
      Row 7 (RS): knit to end. [33]
      Row 8 (WS): purl to end. [33]
      Rows 9-20: repeat rows 7-8 6 times. [33]

    yoke: 12 rows in stockinette
      Row 21 (RS): knit to end. [33]
      Row 22 (WS): purl to end. [33]
      Rows 23-32: repeat rows 21-22 5 times. [33]

    Bind off all 33 sts.

    front
    =====
    Cast on 32 sts.

    hem: 4 rows in rib
      Row 1 (RS): k1, *k2, p2; rep from * to last 3 sts, k3. [32]
      Row 2 (WS): p1, *p2, k2; rep from * to last 3 sts, p3. [32]
      Row 3 (RS): k1, *k2, p2; rep from * to last 3 sts, k3. [32]
      Row 4 (WS): p1, *p2, k2; rep from * to last 3 sts, p3. [32]

    body: 16 rows in stockinette
      Row 5 (RS): k16, m1, k16. [33]
      Row 6 (WS): purl to end. [33]
      Row 7 (RS): knit to end. [33]
      Row 8 (WS): purl to end. [33]
      Rows 9-20: repeat rows 7-8 6 times. [33]

    yoke: 12 rows in stockinette
      The neck opens in row 27. From there, work each shoulder with its own ball.
      "End" and "last" then refer to the shoulder that you're on.
      Row 21 (RS): knit to end. [33]
      Row 22 (WS): purl to end. [33]
      Rows 23-26: repeat rows 21-22 twice. [33]
      Row 27 (RS): k13. Join a second ball: bind off 7 (1 st on needle), knit to
          end. [13+13]
      Row 28 (WS): purl to end. Other ball: purl to end. [13+13]
      Row 29 (RS): knit to last 3 sts, k2tog, k1. Other ball: k1, ssk, knit to
          end. [12+12]
      Row 30 (WS): purl to last 3 sts, ssp, p1. Other ball: p1, p2tog, purl to
          end. [11+11]
      Row 31 (RS): knit to end. Other ball: knit to end. [11+11]
      Row 32 (WS): purl to last 3 sts, ssp, p1. Other ball: p1, p2tog, purl to
          end. [10+10]

    Bind off all 20 sts, each shoulder with its own ball.

    sleeve (make 2)
    ===============
    Cast on 15 sts.

    arm: 18 rows in stockinette
      Row 1 (RS): knit to end. [15]
      Row 2 (WS): purl to end. [15]
      Row 3 (RS): knit to end. [15]
      Row 4 (WS): purl to end. [15]
      Row 5 (RS): k1, m1, knit to last st, m1, k1. [17]
      Row 6 (WS): purl to end. [17]
      Rows 7-12: repeat rows 1-2 3 times. [17]
      Row 13 (RS): k1, m1, knit to last st, m1, k1. [19]
      Row 14 (WS): purl to end. [19]
      Rows 15-18: repeat rows 1-2 twice. [19]

    Bind off all 19 sts.

    Making up
    =========
    Sew back rows 1-20 to front rows 1-20, 20 rows each.
    Sew the two edges of sleeve rows 1-18 together, 18 rows each.

    Key
    ===
    RS, WS: right side, wrong side
    k: knit
    p: purl
    m1: lift the strand between two stitches, and knit it twisted
    k2tog: knit 2 together
    p2tog: purl 2 together
    ssk: slip 2 knitwise one at a time, and knit them together through the back
        loops
    ssp: slip 2 knitwise one at a time, and purl them together through the back
        loops

    """
  with_tool(() => {
    expect run_command("- --stitches 2,2 --rows 3 --size L", input: design)
      == CommandResult { stdout: expected }
  })
}
