// Reads a design file, and hands each kind of heading to its reader. README.md has the format.
import ./design { Design }
import ./motif { Motif, stockinette }
import ./read_motif { read_motif }
import ./read_piece { Scope }
import ./read_seam { read_seam }
import ./read_sizes { read_sizes }
import ./source { Block, Problem, blocks }

// Of each measurement that differs by size, it keeps the one for `size`.
pub fn read_design(source: Str, size: Str? = none) -> Design {
  all_blocks = blocks(source)
  scope = Scope { motifs: read_motifs(all_blocks), sizes: read_sizes(all_blocks, size) }
  var design = Design { size }
  for block in all_blocks {
    heading = block.heading
    match block.keyword() {
      "motif" | "sizes" | "sew" => {}
      "title" => {
        if design.title is not none { fail heading.problem("there's already a title") }
        design.title = block.words_after_keyword().join(" ")
      }
      "piece" => {
        piece = scope.read_piece(block, design.pieces)
        if design.pieces.any(earlier => earlier.name == piece.name) {
          fail heading.problem("there's already a piece named {piece.name}")
        }

        design.pieces.push(piece)
      }
      else => fail heading.problem(
        "expected title, sizes, motif, piece or sew. Rows and sections are indented"
      )
    }
  }

  if design.pieces.is_empty() {
    fail Problem { line: 1, message: "the design has no pieces" }
  }

  for block in all_blocks {
    if block.keyword() == "sew" {
      design.seams.push(read_seam(block.heading, block.words_after_keyword(), design.pieces))
    }
  }

  design
}

fn read_motifs(all_blocks: [Block]) -> Map<Text, Motif> {
  var motifs = Map.of([stockinette()], motif => (motif.name, motif))
  for block in all_blocks {
    if block.keyword() != "motif" { continue }
    motif = read_motif(block)
    if motifs.has(motif.name) {
      fail block.heading.problem("there's already a motif named {motif.name}")
    }

    motifs[motif.name] = motif
  }

  motifs
}
