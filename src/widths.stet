// Chooses the stitch counts of a piece. A width is what shows between the seams, so the two edge
// stitches come on top of it.
import ./design { Piece, Section }
import ./gauge { Cm, Counts, PerCm, ideal, millionths }
import ./motif { Motif }
import ./panel { Panel, columns_of }
import ./row { can_respace, edge_stitches }

// The stitches of a section, not counting the edge stitches.
pub data Width {
  start: Size,
  outward: Int = 0,  // how far each edge moves over the section
  asked_start: Cm,
  asked_end: Cm,
  changes: Changes,
  is_respaced: Bool = false,  // two plain rows come first, to change the count to `start`
}

// What's new at a section's bottom. In a piece's first section, everything is.
pub data Changes { is_new_motif: Bool, is_new_width: Bool, panel: PanelChange }

// A panel also begins where it takes the place of another.
pub type PanelChange = absent | begins | carries_on | ends

pub fn Changes.begins_or_ends_panel(self) -> Bool { @panel is :begins | :ends }

// Whether the section's own motif begins afresh, at its first row.
pub fn Width.starts_motif(self) -> Bool {
  @changes.is_new_motif or @changes.begins_or_ends_panel() or @is_respaced
}

// Whether each chart of its panel does.
pub fn Width.starts_panel(self) -> Bool {
  @changes.panel == :begins or (@changes.panel == :carries_on and @is_respaced)
}

pub fn Width.end(self) -> Int { @start + 2 * @outward }

// The counts that suit a motif, which are whole repeats and its extra stitches.
pub fn suiting(motif: Motif) -> Counts {
  Counts { least: motif.width() + motif.plus, step: motif.width() }
}

// The count only changes between two sections by respacing. Every chart begins afresh where the
// count or the panel has changed, and a new motif does so by itself. Otherwise they carry on.
pub spec fn Width.follows(self, below: Width, section: Section, section_below: Section) -> Bool {
  all_start = @is_respaced or section.panel?.name != section_below.panel?.name
  @is_respaced == (@start != below.start + 2 * below.outward)
    and @starts_motif() == (all_start or section.motif.name != section_below.motif.name)
    and @starts_panel() == (all_start and section.panel is not none)
}

pub spec fn join_up(widths: [Width], sections: [Section]) -> Bool {
  widths.size <= sections.size and every at, width in widths {
    if at == 0 {
      width.starts_motif()
        and not width.is_respaced
        and width.starts_panel() == (sections[0].panel is not none)
    } else {
      width.follows(widths[at - 1], sections[at], sections[at - 1])
    }
  }
}

// How far `count` stitches are over the width that was asked for, in millionths of a stitch.
spec fn excess(count: Int, asked: Cm, per_cm: PerCm) -> Int {
  count * millionths - asked.units * per_cm.units
}

// Whether `count` stitches are within one stitch of the width, or, with no panel, half a repeat.
spec fn is_near_width(count: Int, asked: Cm, section: Section, per_cm: PerCm) -> Bool {
  miss = excess(count, asked, per_cm).abs()
  miss <= millionths or (section.panel is none and 2 * miss <= section.motif.width() * millionths)
}

pub spec fn leaves_equal_sides(count: Int, panel: Panel) -> Bool {
  count >= columns_of(panel.motifs) and (count - columns_of(panel.motifs)) % 2 == 0
}

// A width that the design gives is met, whatever lies below, unless there's no panel and one repeat
// is already too wide.
spec fn Width.meets_given_width(self, section: Section, per_cm: PerCm) -> Bool {
  given = section.width else return true
  is_near_width(@start, given, section, per_cm)
    or (section.panel is none
      and @start == section.motif.width() + section.motif.plus
      and excess(@start, given, per_cm) > 0)
}

// Where a motif begins, the count is whole repeats and its extra stitches. A count that's chosen
// afresh is within half a repeat of the width, unless a single repeat is already too wide. With a
// panel, it's the nearest that leaves equal sides, and the larger of two.
spec fn Width.starts_well(self, section: Section, is_new_width: Bool, per_cm: PerCm) -> Bool {
  if section.width is some(given) and given != @asked_start { return false }
  over = excess(@start, @asked_start, per_cm)
  is_chosen = is_new_width or @is_respaced
  if section.panel is some(panel) {
    return (leaves_equal_sides(@start, panel) or not (@starts_panel() or is_chosen))
      and (-millionths < over <= millionths or not is_chosen)
  }

  repeat = section.motif.width()
  in_repeats = @start - section.motif.plus
  is_near = 2 * over.abs() <= repeat * millionths or (over > 0 and in_repeats == repeat)
  (not @starts_motif() or (in_repeats >= repeat and in_repeats % repeat == 0))
    and (is_near or not is_chosen)
}

// A section that gives no width is as wide as the one below ended. It keeps the same stitches too,
// unless they don't suit its new panel or, if it has no panel, its new motif. So does one that
// gives that width again, if the stitches are near it.
spec fn Width.takes_over(
  self,
  below: Width,
  section: Section,
  section_below: Section,
  per_cm: PerCm,
) -> Bool {
  live = below.start + 2 * below.outward
  if section.width is some(asked)
      and (asked != below.asked_end or not is_near_width(live, asked, section, per_cm)) {
    return true
  }

  in_repeats = live - section.motif.plus
  suits = if section.panel is some(panel) {
    section_below.panel?.name == panel.name or leaves_equal_sides(live, panel)
  } else {
    (section_below.panel is none and section_below.motif.name == section.motif.name)
      or (in_repeats >= section.motif.width() and in_repeats % section.motif.width() == 0)
  }

  @asked_start == below.asked_end and (@start == live or not suits)
}

// A shaped section ends within a stitch of its width, unless it starts beyond that already.
spec fn Width.ends_well(self, section: Section, per_cm: PerCm) -> Bool {
  match section.work {
    :knit(stretch) => {
      asked = stretch.end_width else return @outward == 0 and @asked_end == @asked_start
      over = excess(@start + 2 * @outward, asked, per_cm)
      starts_beyond = (asked <= @asked_start and over < 0) or (asked >= @asked_start and over > 0)
      @asked_end == asked and (over.abs() <= millionths or (@outward == 0 and starts_beyond))
    }
    :bind_off(amount) => {
      over = excess(-@outward, amount, per_cm)
      @asked_end.units == @asked_start.units - 2 * amount.units
        and @outward < 0
        and (2 * over.abs() <= millionths or (over > 0 and @outward == -1))
    }
  }
}

pub spec fn are_as_asked(widths: [Width], sections: [Section], per_cm: PerCm) -> Bool {
  widths.size <= sections.size and every at, width in widths {
    is_new_width = at == 0 or width.asked_start != widths[at - 1].asked_end
    width.meets_given_width(sections[at], per_cm)
      and width.starts_well(sections[at], is_new_width, per_cm)
      and width.ends_well(sections[at], per_cm)
      and (at == 0 or width.takes_over(widths[at - 1], sections[at], sections[at - 1], per_cm))
  }
}

pub fn plan_widths(piece: Piece, per_cm: PerCm) -> List<Width> {
  claim if succeeds {
    result.size == piece.sections.size and join_up(result, piece.sections)
  }

  claim if succeeds { are_as_asked(result, piece.sections, per_cm) }

  var widths = List<Width>()
  for at, section in piece.sections {
    invariant widths.size == at and join_up(widths, piece.sections)

    start = if at == 0 {
      cast_on(section, per_cm)
    } else {
      carry_on(section, widths[at - 1], piece.sections[at - 1], per_cm)
    }

    widths.push(with_shaping(section, start, per_cm))
  }

  widths
}

// The count that's nearest to the width, of those that suit the section.
fn fitted(section: Section, asked: Cm, per_cm: PerCm) -> Size {
  panel = section.panel else return suiting(section.motif).nearest(ideal(asked, per_cm))
  count = Counts { least: panel.width() % 2, step: 2 }.nearest(ideal(asked, per_cm))
  if count < panel.width() {
    fail section.problem(
      "the panel is too wide at this gauge. It has {panel.width()} stitches, and this section has room for {count}"
    )
  }

  count
}

fn cast_on(section: Section, per_cm: PerCm) -> Width {
  claim if succeeds { result.starts_well(section, true, per_cm) }

  asked =
    section.width else fail section.problem(`a first section needs a width, such as "30 cm wide"`)
  changes = Changes {
    is_new_motif: true,
    is_new_width: true,
    panel: if section.panel is none { :absent } else { :begins },
  }

  Width { start: fitted(section, asked, per_cm), asked_start: asked, asked_end: asked, changes }
}

fn changes_at(section: Section, below: Width, section_below: Section) -> Changes {
  Changes {
    is_new_motif: section.motif.name != section_below.motif.name,
    is_new_width: section.width is some(given) and given != below.asked_end,
    panel: match (section_below.panel, section.panel) {
      (none, none) => :absent
      (some(_), none) => :ends
      (some(lower), some(upper)) if lower.name == upper.name => :carries_on
      (_, some(_)) => :begins
    },
  }
}

// Whether `count` stitches suit any new panel or motif. Any count suits the ground of a panel, but
// where the panel ends, the ground counts as a new motif.
fn suits_new_charts(count: Int, section: Section, changes: Changes) -> Bool {
  if section.panel is some(panel) {
    changes.panel == :carries_on or Counts { least: panel.width(), step: 2 }.has(count)
  } else {
    (changes.panel == :absent and not changes.is_new_motif) or suiting(section.motif).has(count)
  }
}

// Whether `count` stitches are within one stitch of any width that the section gives or, with no
// panel, within half a repeat.
fn is_near_given_width(count: Int, section: Section, per_cm: PerCm) -> Bool {
  given = section.width else return true
  step = if section.panel is none { max(section.motif.width(), 2) } else { 2 }
  2 * (count * millionths - ideal(given, per_cm)).abs() <= step * millionths
}

// A section takes over the stitches below it, unless it has a new width, a width that they're too
// far from, or a motif or panel that they don't suit.
fn carry_on(section: Section, below: Width, section_below: Section, per_cm: PerCm) -> Width {
  claim if succeeds {
    result.starts_well(section, result.asked_start != below.asked_end, per_cm)
      and result.meets_given_width(section, per_cm)
      and result.takes_over(below, section, section_below, per_cm)
  }

  asked = section.width else below.asked_end
  changes = changes_at(section, below, section_below)
  live = below.end()
  keeps_count = not changes.is_new_width
    and is_near_given_width(live, section, per_cm)
    and suits_new_charts(live, section, changes)
  count = if keeps_count { live } else { fitted(section, asked, per_cm) }
  if not can_respace(live + edge_stitches, count + edge_stitches) {
    fail section.problem(
      "one row can't go from {live + edge_stitches} to {count + edge_stitches} stitches. It can at most double or halve the width"
    )
  }

  Width { start: count, asked_start: asked, asked_end: asked, changes, is_respaced: count != live }
}

// Both edges move alike, so the motif stays centered and a shaped width needn't be whole repeats.
fn with_shaping(section: Section, width: Width, per_cm: PerCm) -> Width {
  proved require width.outward == 0, width.asked_end == width.asked_start
  claim if succeeds { result.ends_well(section, per_cm) }

  match section.work {
    :knit(stretch) => {
      asked_end = stretch.end_width else return width
      end = Counts { least: width.start % 2, step: 2 }.nearest(ideal(asked_end, per_cm))
      outward = (end - width.start) / 2

      // Rounding the start to suit the motif may have overshot the end. A piece that's meant to
      // narrow mustn't widen because of that.
      is_as_meant = outward.sign() == (asked_end - width.asked_start).units.sign()
      Width { ..width, asked_end, outward: if is_as_meant { outward } else { 0 } }
    }
    :bind_off(amount) => {
      count = Counts { least: 1, step: 1 }.nearest(ideal(amount, per_cm))
      if Cm.of(width.asked_start - amount * 2) is some(asked_end) and 2 * count <= width.start {
        return Width { ..width, asked_end, outward: -count }
      }

      fail section.problem("the piece is too narrow here to bind off that much at each edge")
    }
  }
}
