// Reads a piece: a heading such as `piece front, like back`, and below it its sections and neck.
import ./commas { clauses }
import ./design { Neck, Piece, Section, Stretch, Stripe, Work }
import ./gauge { Cm }
import ./motif { Motif, stockinette }
import ./panel { Panel }
import ./read_colors { read_color, read_stripes }
import ./read_sizes { Sizes }
import ./source { Block, Line, Problem, words }

// What the file defines for its pieces to use, wherever in the file it does so.
pub data Scope { motifs: Map<Text, Motif>, sizes: Sizes }

pub fn Scope.read_piece(self, block: Block, above: [Piece]) -> Piece {
  heading = block.heading
  parts = clauses(heading.text)
  ["piece", name] = parts[0] else fail heading.problem(`expected "piece" and a name of one word`)
  var piece = Piece { line: heading.number, name }
  for clause in parts[1..] {
    match clause {
      ["make", count] if count.to_int() is some(copies) and copies >= 1 => {
        piece.copies = Size.of(copies) else fail heading.problem("that's too many to make")
      }
      ["like", other] if piece.sections.is_empty() => {
        model = above.first_where(earlier => earlier.name == other)
          else fail heading.problem("there's no piece named {other} above this one")
        piece.sections = model.sections
        piece.neck = model.neck
      }
      else => fail unexpected(heading, clause, `"make 2" or "like back"`)
    }
  }

  var own_neck: Neck? = none
  for line in block.body {
    (label, details) = read_label(line)
    if label == "neck" {
      set_once(edit own_neck, @read_neck(line, details), line, "neck")
      piece.neck = own_neck
      continue
    }

    if piece.sections.any(earlier => earlier.name == label) {
      fail line.problem("{name} already has a section named {label}")
    }

    section = @read_section(line, label, details, piece.sections.last())
    piece.sections.push(section)
  }

  if piece.sections.is_empty() {
    fail heading.problem("this piece needs sections, indented below it")
  }

  piece
}

// Splits a line such as `hem: 4 cm long, in rib` into its name and its clauses.
fn read_label(line: Line) -> (Text, List<List<Text>>) {
  (label, rest) = line.text.cut(':')
  if words(label) is [name] and not name.contains("..") and rest is some(details) {
    return (name, clauses(details))
  }

  fail line.problem(`expected a name of one word and a colon, as in "hem: 4 cm long"`)
}

// The parts that a section's line gives. Those that it leaves out are none.
data Given {
  bound_off: Cm? = none,  // at each edge
  length: Cm? = none,
  width: Cm? = none,
  end_width: Cm? = none,
  has_whole_repeats: Bool = false,
  motif: Motif? = none,
  panel: PanelPart? = none,
  stripes: List<Stripe>? = none,
}

// Saying "no panel" ends the one below, which would carry on if the line said nothing.
type PanelPart = no_panel | named(Panel)

fn Scope.read_section(
  self,
  line: Line,
  name: Str,
  details: [List<Text>],
  below: read Section?,
) -> Section {
  given = @read_given(line, details)
  Section {
    line: line.number,
    name,
    work: given.work(line),
    width: given.width,
    motif: given.motif else below?.motif else stockinette(),
    panel: match given.panel {
      none => below?.panel
      some(:no_panel) => none
      some(:named(panel)) => panel
    },
    stripes: given.stripes else [],
  }
}

fn Given.work(self, line: Line) -> Work {
  if @bound_off is some(width) { return :bind_off(width) }
  length = @length else fail line.problem(`this section needs a length, such as "4 cm long"`)
  :knit(Stretch { length, end_width: @end_width, has_whole_repeats: @has_whole_repeats })
}

fn Scope.read_given(self, line: Line, details: [List<Text>]) -> Given {
  // Binding off stands alone, in place of all the other parts.
  if details is [["bind", "off", amount, "cm"]] {
    return Given { bound_off: @sizes.read_positive_cm(line, amount) }
  }

  var given = Given {}
  for clause in details {
    match clause {
      ["panel", ..] =>
        set_once(edit given.panel, :named(@read_panel(line, clause[1..])), line, "panel")
      ["no", "panel"] => set_once(edit given.panel, :no_panel, line, "panel")
      ["color", ..] => set_once(edit given.stripes, read_color(line, clause[1..]), line, "color")
      ["stripes", ..] =>
        set_once(edit given.stripes, read_stripes(line, clause[1..]), line, "color")
      [amount, "cm", "long"] =>
        set_once(edit given.length, @sizes.read_positive_cm(line, amount), line, "length")
      [amount, "cm", "wide"] =>
        set_once(edit given.width, @sizes.read_positive_cm(line, amount), line, "width")
      ["to", amount, "cm", "wide"] =>
        set_once(edit given.end_width, @sizes.read_cm(line, amount), line, "end width")
      ["in", word] => set_once(edit given.motif, @motif_named(line, word), line, "motif")
      ["whole", "repeats"] => given.has_whole_repeats = true
      else => fail unexpected(line, clause, section_clauses)
    }
  }

  given
}

fn Scope.read_panel(self, line: Line, names: [Text]) -> Panel {
  if names.is_empty() {
    fail line.problem(`a panel needs its motifs, as in "panel rope diamond rope"`)
  }

  Panel { name: names.join(" "), motifs: names.map(name => @motif_named(line, name)) }
}

fn Scope.motif_named(self, line: Line, name: Str) -> Motif {
  @motifs.get(name) else fail line.problem("there's no motif named {name}")
}

fn Scope.read_neck(self, line: Line, details: [List<Text>]) -> Neck {
  var width: Cm? = none, depth: Cm? = none, flat: Cm? = none
  for clause in details {
    match clause {
      [amount, "cm", "wide"] =>
        set_once(edit width, @sizes.read_positive_cm(line, amount), line, "width")
      [amount, "cm", "deep"] =>
        set_once(edit depth, @sizes.read_positive_cm(line, amount), line, "depth")
      [amount, "cm", "flat"] => set_once(edit flat, @sizes.read_cm(line, amount), line, "flat part")
      else => fail unexpected(line, clause, `"14 cm wide", "5 cm deep" or "7 cm flat"`)
    }
  }

  (some(across), some(down)) =
    (width, depth) else fail line.problem("a neck needs a width and a depth")
  if flat is some(bottom) and bottom > across {
    fail line.problem("the flat part is wider than the neck")
  }

  Neck { line: line.number, width: across, depth: down, flat }
}

const section_clauses = `"4 cm long", "30 cm wide", "to 20 cm wide", "in MOTIF", "panel MOTIF MOTIF", "no panel", "color navy", "stripes navy 4 white 2", "whole repeats" or, alone, "bind off 2 cm"`

fn unexpected(line: Line, clause: [Text], examples: Str) -> Problem {
  line.problem("can't read \"{clause.join(" ")}\". Expected something like {examples}")
}

fn set_once<T>(edit slot: T?, take value: T, line: Line, what: Str) {
  if slot is not none { fail line.problem("the {what} is given twice") }
  slot = value
}
