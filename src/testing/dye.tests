// Generates colors and stripes for a design, and models the color that they give each row.
import ./ranges { Few }

pub type Yarn = navy | white | red
type Pair = (Yarn, Few)

// What a section says about color.
pub type Dye = nothing | color(Yarn) | two(Pair, Pair) | three(Pair, Pair, Pair)

pub fn Dye.pairs(self) -> List<Pair> {
  match self {
    :nothing => []
    :color(yarn) => [(yarn, 1)]
    :two(first, second) => [first, second]
    :three(first, second, third) => [first, second, third]
  }
}

fn Dye.part(self) -> Text {
  match self {
    :nothing => ""
    :color(yarn) => ", color {yarn.name}"
    else => ", stripes {@pairs().map(((yarn, rows)) => "{yarn.name} {rows}").join(" ")}"
  }
}

// Gives a dye to each section that has a length, in the order of the file.
pub fn dyed(source: Str, dyes: [Dye]) -> Text {
  var text = "", given = 0
  for line in source.lines() {
    text.add(line)
    if line.contains(" cm long") and dyes.get(given) is some(dye) {
      text.add(dye.part())
      given += 1
    }

    text.add("\n")
  }

  text
}

// A slow model of a piece's colors. Each row takes the first of a queue, which then goes last.
pub fn modeled_colors(dyes: [Dye], row_counts: [Int]) -> List<Text?> {
  var colors = List<Text?>(), queue: List<Yarn?> = [none]
  for at, rows in row_counts {
    if dyes[at] != :nothing {
      queue.clear()
      for (yarn, count) in dyes[at].pairs() { queue.grow_by(count, yarn) }
    }

    for _ in 0..rows {
      yarn = queue.remove(0)
      colors.push(yarn.map(each => Text(each.name)))
      queue.push(yarn)
    }
  }

  colors
}
