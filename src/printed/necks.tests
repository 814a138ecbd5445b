// What the command prints for necks.
import server/scenarios { run_command }
import ../main { refused, with_tool }
import ../testing/helpers { rope }

test "a neck is measured and announced, and both shoulders' stitches are in the key"
    with scenarios {
  design = """
    piece front
      body: 1 cm long, 12 cm wide
      yoke: 2 cm long
      neck: 4 cm wide, 2 cm deep, 2 cm flat
    """
  with_tool(() => {
    printed = run_command("- --stitches 1 --rows 2", input: design).stdout
    expect printed.lines().any(line => line.words().list() == ["neck", "2.0", "(2)", "4.0", "(4)"])
    expect printed.count("The neck opens") == 1
    expect printed.contains("yoke: 4 rows in stockinette\n  The neck opens in row 3. ")
    expect printed.contains("\nk2tog: ") and printed.contains("\nssk: ")
  })
}

test "a neck that whole repeats would cut short is refused, with the depth that fits"
    with scenarios {
  front = "motif tall\n{" k\n".repeat(23)} p\n" + """
    piece front
      body: 20 cm long, 34 cm wide
      yoke: 11.5 cm long, in tall, whole repeats
      neck: 14 cm wide, 11 cm deep
    """
  with_tool(() => {
    expect run_command("- --stitches 2 --rows 3", input: front) == refused(
      1,
      "-:29: the neck of front needs 34 rows at this gauge, but it can't reach below yoke, where its last motif or width begins. That leaves 24 rows, so 8 cm deep would fit",
    )
  })
}

test "a neck that's stopped by a panel is told so" with scenarios {
  front = """
    piece front
      body: 20 cm long, 20 cm wide
      yoke: 2 cm long, panel rope
      neck: 6 cm wide, 5 cm deep
    """
  with_tool(() => {
    expect run_command("- --stitches 2 --rows 3", input: rope + front)
      == refused(1, "-:11: the neck of front can't reach below yoke, where its last panel begins")
  })
}
