#!/bin/sh
# Runs the built program, $PROGRAM, on the designs in README.md, and compares what it shows.
set -eu
project=$(dirname "$0")/..

# Prints README.md's fenced block of kind $1 with number $2, counted from 1.
block() {
  awk -v fence="\`\`\`$1" -v wanted="$2" '
    $0 == "```" { is_inside = 0 }
    is_inside
    $0 == fence && ++seen == wanted { is_inside = 1 }
  ' "$project/README.md"
}

# The first design is an example's file, and its command prints just what's shown.
mkdir examples
block knit 1 > examples/sleeve.knit
cmp examples/sleeve.knit "$project/examples/sleeve.knit"
ln -s "$PROGRAM" sweater
block sh 1 | grep '^\./sweater ' | sh > out
block text 1 | cmp - out

for size in 4y 6y; do
  block knit 2 | "$PROGRAM" - --size "$size" --stitches 2 --rows 3 > out
done

# The sleeve with a panel and the striped scarf are shown in part.
for blocks in '3 2' '4 3'; do
  set -- $blocks
  shown=$(block text "$2")
  printed=$(block knit "$1" | "$PROGRAM" - --stitches 2 --rows 3)
  [ -n "$shown" ]
  case "$printed" in
    *"$shown"*) ;;
    *) echo "README.md's design $1 doesn't print what's shown" >&2; exit 1 ;;
  esac
done
