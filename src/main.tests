// These tests run the real main on a simulated machine. Those here are of its options and exit
// codes, and those in printed/ are of what it prints for each part of a design.
import server/scenarios { CommandResult, run_command, write_file }

const patch = """
  title Patch
  motif rib, plus 2
    k2 p2
  piece patch, make 2
    hem: 1 cm long, 5 cm wide, in rib
    top: 2 cm long, to 3 cm wide, in stockinette
  """

pub fn with_tool(scene: fn()) {
  scenarios.run(main, autostart: false, files: [("patch", patch)], scene)
}

pub fn refused(exit_code: u8, message: Str) -> CommandResult {
  CommandResult { exit_code, stderr: "sweater: {message}\n" }
}

const patch_pattern = """
  Patch
  =====
  Gauge: 2 stitches and 2.5 rows per cm.
  Every piece is knitted flat, from the bottom up. The number in square brackets
  is the stitch count after that line.

  Finished measurements
  =====================
  In cm, without the stitch at each edge that goes into a seam.

                 length  (asked)       width  (asked)
  patch  hem        0.8  (1)             5.0  (5)
         top        2.4  (2)      5.0 to 3.0  (5 to 3)
         in all     3.2

  patch (make 2)
  ==============
  Cast on 12 sts.

  hem: 2 rows in rib
    Row 1 (RS): k1, *k2, p2; rep from * to last 3 sts, k3. [12]
    Row 2 (WS): p1, *p2, k2; rep from * to last 3 sts, p3. [12]

  top: 6 rows in stockinette
    Row 3 (RS): k1, ssk, knit to last 3 sts, k2tog, k1. [10]
    Row 4 (WS): purl to end. [10]
    Row 5 (RS): knit to end. [10]
    Row 6 (WS): purl to end. [10]
    Row 7 (RS): k1, ssk, knit to last 3 sts, k2tog, k1. [8]
    Row 8 (WS): purl to end. [8]

  Bind off all 8 sts.

  Key
  ===
  RS, WS: right side, wrong side
  k: knit
  p: purl
  k2tog: knit 2 together
  ssk: slip 2 knitwise one at a time, and knit them together through the back
      loops

  """

test "a design from a file or from standard input is printed as a pattern" with scenarios {
  with_tool(() => {
    expected = CommandResult { stdout: patch_pattern }
    expect run_command("patch --stitches 2 --rows 2,5") == expected
    expect run_command("- --stitches 2 --rows 2.5", input: patch) == expected
  })
}

test "rows are folded, unless every row is asked for" with scenarios {
  with_tool(() => {
    command = "patch --stitches 2 --rows 10"
    expect run_command(command).stdout.contains("  Rows 3-10: repeat rows 1-2 4 times. [12]\n")
    expect run_command("{command} --every-row").stdout
      .contains("  Row 9 (RS): k3, p2, k2, p2, k3. [12]\n")
  })
}

test "--size picks the measurements" with scenarios {
  design = "sizes S L\npiece scarf\n  all: 9 cm long, 10/20 cm wide"
  with_tool(() => {
    printed = run_command("- --stitches 2 --rows 3 --size L", input: design).stdout
    expect printed.starts_with("Knitting pattern, size L\n") and printed.contains("Cast on 42 sts.")
  })
}

test "a wrong or missing --size exits with 1" with scenarios {
  with_tool(() => {
    write_file("sized", "title Scarf\nsizes S,L\npiece scarf\n  all: 9 cm long, 10/20 cm wide")
    for size in ["", " --size M"] {
      expect run_command("sized --stitches 2 --rows 3{size}")
        == refused(1, "sized:2: choose one of these with --size: S, L")
    }
  })
}

test "sizes with commas between them aren't read as one decimal" with scenarios {
  design = "sizes 4y 6y\npiece back\n  hem: 4 cm long, 31,33 cm wide"
  with_tool(() => {
    expect run_command("- --stitches 2 --rows 3 --size 6y", input: design)
      == refused(1, "-:3: 31,33 is unclear. Write 31/33 for one per size, or 31.33 for a decimal")
    three_sizes = "sizes 2y 4y 6y\npiece back\n  hem: 4 cm long, 29,31,33 cm wide"
    expect run_command("- --stitches 2 --rows 3 --size 4y", input: three_sizes)
      == refused(1, "-:3: 29,31,33 is unclear. Write 29/31/33 for one per size")
  })
}

test "decimal commas still work with sizes, and a neck may lose two rows" with scenarios {
  design = """
    sizes 4y 6y
    motif four
      k
      k
      p
      p
    piece front
      body: 2,25/2,75 cm long, 15,5 cm wide
      yoke: 2,9 cm long, in four, whole repeats
      neck: 6 cm wide, 2,5 cm deep
    """
  with_tool(() => {
    expect run_command("- --stitches 2 --rows 2 --size 6y", input: design).stdout.contains("""
      front  body       3.0  (2.75)    15.5  (15.5)
             yoke       2.0  (2.9)     15.5  (15.5)
             in all     5.0
             neck       2.0  (2.5)      6.5  (6)
      """)
  })
}

test "a mistake in the design is reported with its line, and nothing is printed" with scenarios {
  with_tool(() => {
    write_file("bad", "motif lace\n  k2 yo\n")
    expect run_command("bad --stitches 2 --rows 3") == refused(
      1,
      "bad:2: this row uses 2 stitches but makes 3, and a motif has to keep its count",
    )
    write_file("latin", [u8(0xe4)])
    expect run_command("latin --stitches 2 --rows 3") == refused(1, "latin: it isn't UTF-8 text")
  })
}

test "a wrong command line exits with 2" with scenarios {
  with_tool(() => {
    expect run_command("x --stitches 2 --rows 3") == refused(2, `"x": no such file or folder`)
    expect run_command("patch --stitches 2").exit_code == 2
    for (stitches, rows) in [("22", "3"), ("22", "30"), ("0", "3"), ("many", "3")] {
      expect run_command("patch --stitches {stitches} --rows {rows}") == refused(
        2,
        "--stitches is counted over 1 cm, so it has to be above 0 and at most 10, with at most 3 decimals",
      )
    }
  })
}

test "a damaged design is compiled or refused, and never panics" (position: u16, new_byte: u8?) {
  var bytes = copy patch.bytes
  index = Int(position) % bytes.size
  if new_byte is some(byte) { bytes[index] = byte } else { bytes.truncate(index) }
  gauge = Gauge { stitches: 1.5, rows: 2 }
  design = read_design(bytes.utf8_lossy()) catch _ { return }
  pieces = compile(design, gauge) catch _ { return }
  expect pattern_text(design, gauge, pieces, :compact).contains("Bind off all")
}
