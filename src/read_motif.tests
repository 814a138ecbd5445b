import ./source { blocks }
import ./testing/helpers { verdict }

fn motif_from(text: Str) -> Motif { read_motif(blocks(text)[0]) }

fn motif_verdict(text: Str) -> Text { verdict(() => motif_from(text)) }

test "runs, groups and repeats are expanded" {
  motif = motif_from("motif fan, plus 1\n  K2tog x2, (yo (k1 p) x1) x2\n  p8")
  expect (motif.width(), motif.height(), motif.plus) == (8, 2, 1)
  expect motif.row(2).across(0, 8) == [:k2tog, :k2tog, :yo, :k, :p, :yo, :k, :p]
}

test "a motif has to keep its count, within a row and between rows" {
  expect motif_verdict("motif a\n k2 yo")
    == "2: this row uses 2 stitches but makes 3, and a motif has to keep its count"
  expect motif_verdict("motif a\n k2\n k3")
    == "3: this row uses 3 stitches, but the row before left 2"
  expect motif_verdict("motif a\n k3\n k2")
    == "3: this row uses 2 stitches, but the row before left 3"
}

test "a cable never comes up on the wrong side" {
  expect motif_verdict("motif a\n c4f\n k4") == "accepted"
  expect motif_verdict("motif a\n k4\n c4f").starts_with("3: c4f is only worked on the right side")
  expect motif_verdict("motif a\n k4\n k4\n k4\n c4f")
    .starts_with("5: c4f is only worked on the right")
  expect motif_verdict("motif a\n c4f\n k4\n k4")
    .starts_with("2: c4f is only worked on the right side")
}

test "mistakes in a motif are named" {
  expect motif_verdict("motif") == `1: expected "motif NAME" or "motif NAME, plus STITCHES"`
  expect motif_verdict("motif a") == "1: this motif needs rows, indented below it"
  expect motif_verdict("motif a\n k2 q")
    .starts_with(`2: "q" isn't a stitch. The stitches are k, p,`)
  expect motif_verdict("motif a\n k0") == `2: expected a count from 1 to 10000, but found "0"`
  expect motif_verdict("motif a\n (k") == "2: a ( is never closed"
  expect motif_verdict("motif a\n k)") == "2: this ) has no ( before it"
  expect motif_verdict("motif a\n k (x2)") == `2: "x2" has nothing to repeat`
  expect motif_verdict("motif a\n ()") == "2: this row has no stitches"
  expect motif_verdict("motif a\n (k9999) x9999") == "2: this row has more than 10000 stitches"
}
