// The command: reads a design, and prints its pattern for the given gauge.
import cli
import io
import system
import ./commas { read_number }
import ./compile { compile }
import ./gauge { Gauge, PerCm, max_per_cm }
import ./pattern { Style, pattern_text }
import ./read_design { read_design }

// Turns a garment's measurements and motifs into row-by-row knitting instructions.
data Options {
  design: cli.FileOrDash,  // the design file, or - for standard input
  stitches: Text,          // stitches per cm in your swatch, such as 2.2
  rows: Text,              // rows per cm in your swatch, such as 3
  size: Text?,             // which size to knit, if the design lists sizes
  every_row: Bool,         // write out every row, with exact counts
}

Options is cli.Cli {
  design as "DESIGN", stitches as "--stitches N", rows as "--rows N", size as "--size NAME"
}

// Why no pattern was printed.
data Refusal { exit_code: u8, message: Text }

const bad_design: u8 = 1
const bad_usage: u8 = 2
const lost_output: u8 = 3

fn read_per_cm(option: Str, text: Str) -> PerCm {
  if read_number(text) is some(number) and PerCm.of(number) is some(per_cm) { return per_cm }
  fail Refusal {
    exit_code: bad_usage,
    message: "{option} is counted over 1 cm, so it has to be above 0 and at most {max_per_cm}, with at most 3 decimals",
  }
}

fn run(options: Options) {
  gauge = Gauge {
    stitches: read_per_cm("--stitches", options.stitches),
    rows: read_per_cm("--rows", options.rows),
  }

  bytes = io.reader_or_stdin(options.design.path()).read_all() catch error {
    fail Refusal { exit_code: bad_usage, message: "{error}" }
  }

  name = options.design.text()
  source = bytes.utf8()
    else fail Refusal { exit_code: bad_design, message: "{name}: it isn't UTF-8 text" }
  style: Style = if options.every_row { :every_row } else { :compact }
  text = {
    design = read_design(source, options.size)
    pattern_text(design, gauge, compile(design, gauge), style)
  } catch problem {
    fail Refusal { exit_code: bad_design, message: "{name}:{problem.line}: {problem.message}" }
  }

  io.with_stdout(add => add(text)) catch error {
    fail Refusal { exit_code: lost_output, message: "the pattern is incomplete: {error}" }
  }
}

fn main() -> u8 {
  options = cli.read<Options>("sweater") catch error { return cli.report(error) }
  run(options) catch refusal {
    return io.report(refusal.exit_code, "sweater: {system.unquoted_line(refusal.message)}")
  }

  0
}
