// What the command prints for necks.
import server/scenarios { run_command }
import ../main { refused, with_tool }
import ../testing/helpers { rope }

test "a neck is measured and announced, and both shoulders' stitches are in the key"
    with scenarios {
  design = """
    piece front
      body: 1 cm long, 12 cm wide
      yoke: 2 cm long
      neck: 4 cm wide, 2 cm deep, 2 cm flat
    """
  with_tool(() => {
    printed = run_command("- --stitches 1 --rows 2", input: design).stdout
    expect printed.lines().any(line => line.words().list() == ["neck", "2.0", "(2)", "4.0", "(4)"])
    expect printed.count("The neck opens") == 1
    expect printed.contains("yoke: 4 rows in stockinette\n  The neck opens in row 3. ")
    expect printed.contains("\nk2tog: ") and printed.contains("\nssk: ")
  })
}

test "a neck that whole repeats would cut short is refused, with the depth that fits"
    with scenarios {
  front = "motif tall\n{" k\n".repeat(23)} p\n" + """
    piece front
      body: 20 cm long, 34 cm wide
      yoke: 11.5 cm long, in tall, whole repeats
      neck: 14 cm wide, 11 cm deep
    """
  with_tool(() => {
    expect run_command("- --stitches 2 --rows 3", input: front) == refused(
      1,
      "-:29: the neck of front needs 34 rows at this gauge, but it can't reach below yoke, where its last motif or width begins. That leaves 24 rows, so 8 cm deep would fit",
    )
  })
}

test "a neck that's stopped by a panel is told so" with scenarios {
  front = """
    piece front
      body: 20 cm long, 20 cm wide
      yoke: 2 cm long, panel rope
      neck: 6 cm wide, 5 cm deep
    """
  with_tool(() => {
    expect run_command("- --stitches 2 --rows 3", input: rope + front)
      == refused(1, "-:11: the neck of front can't reach below yoke, where its last panel begins")
  })
}

test "a copy's own neck replaces the first, and may open a section below the top" with scenarios {
  design = """
    piece back
      body: 3 cm long, 14 cm wide, stripes navy 4 white 2
      neck: 6 cm wide, 1 cm deep
    piece front, like back
      top: 2 cm long
      neck: 8 cm wide, 3 cm deep, 0 cm flat
    """
  expected = """
    Cast on 30 sts in navy.

    body: 6 rows in stockinette
      The neck opens in row 5. From there, work each shoulder with its own ball.
      "End" and "last" then refer to the shoulder that you're on.
      Row 1 (RS): k30. [30]
      Row 2 (WS): p30. [30]
      Row 3 (RS): k30. [30]
      Row 4 (WS): p30. [30]
      Change to white.
      Row 5 (RS): k9. Join a second ball: bind off 12 (1 st on needle), k8.
          [9+9]
      Row 6 (WS): p9. Other ball: p9. [9+9]

    Bind off all 18 sts, each shoulder with its own ball.

    front
    =====
    Cast on 30 sts in navy.

    body: 6 rows in stockinette
      The neck opens in row 5. From there, work each shoulder with its own ball.
      "End" and "last" then refer to the shoulder that you're on.
      Row 1 (RS): k30. [30]
      Row 2 (WS): p30. [30]
      Row 3 (RS): k30. [30]
      Row 4 (WS): p30. [30]
      Change to white.
      Row 5 (RS): k15. Join a second ball: k15. [15+15]
      Row 6 (WS): p15. Other ball: p15. [15+15]

    top: 4 rows in stockinette
      Change to navy.
      Row 7 (RS): k15. Other ball: bind off 4 (1 st on needle), k10. [15+11]
      Row 8 (WS): p11. Other ball: bind off 4 (1 st on needle), p10. [11+11]
      Row 9 (RS): k11. Other ball: bind off 4 (1 st on needle), k6. [11+7]
      Row 10 (WS): p7. Other ball: bind off 4 (1 st on needle), p6. [7+7]

    Bind off all 14 sts, each shoulder with its own ball.
    """
  with_tool(() => {
    expect run_command("- --stitches 2 --rows 2 --every-row", input: design).stdout
      .contains(expected)
  })
}
