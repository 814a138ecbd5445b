// A join is a seam between two runs of sections. Those that share sections make a group.

// The sections from `from` up to `to`.
pub data Run { from: Size, to: Size } where from < to

pub fn Run.has(self, section: Int) -> Bool { @from <= section < @to }

pub fn Run.sections(self) -> List<Size> { List.filled_by(@to - @from, at => Size(@from + at)) }

pub fn Run.lies_among(self, sections: [Size]) -> Bool {
  sections.count(section => @has(section)) == @to - @from
}

pub data Join { line: Int, one: Run, other: Run }

pub spec fn Join.is_even_in(self, rows: [Size]) -> Bool {
  @one.to <= rows.size
    and @other.to <= rows.size
    and rows[@one.from..@one.to].sum() == rows[@other.from..@other.to].sum()
}

pub spec fn Join.has(self, section: Int) -> Bool {
  @one.from <= section < @one.to or @other.from <= section < @other.to
}

pub spec fn Join.lies_in(self, section_count: Int) -> Bool {
  @one.to <= section_count and @other.to <= section_count
}

// Joins that share sections, and so have to be settled together.
pub data Group { sections: List<Size>, joins: List<Join> }

pub fn groups(section_count: Size, joins: [Join]) -> List<Group> {
  claim every join in joins {
    any group in result { group.joins.has(join) }
  }

  claim every group in result {
    every join in group.joins {
      every section in 0..section_count {
        if join.has(section) { group.sections.has(section) }
      }
    }
  }

  claim every at, group in result {
    every earlier in 0..at {
      every section in group.sections { not result[earlier].sections.has(section) }
    }
  }

  var labels = List.filled_by(section_count, section => section)
  for at, join in joins {
    invariant every earlier in 0..at { has_one_label(joins[earlier], labels) }

    merged = labels[join.one.from..join.one.to] + labels[join.other.from..join.other.to]
    for edit label in labels {
      if merged.has(label) { label = merged[0] }
    }
  }

  joins.group_by(join => labels[join.one.from]).map((label, members) => Group {
    sections: List
      .filled_by(section_count, section => Size(section))
      .filter(section => labels[section] == label),
    joins: members,
  })
}

spec fn has_one_label(join: Join, labels: [Int]) -> Bool {
  join.lies_in(labels.size) and every section in 0..labels.size {
    if join.has(section) { labels[section] == labels[join.one.from] }
  }
}
