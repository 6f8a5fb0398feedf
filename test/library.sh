#!/bin/sh
# Adds the library to a new project, as its users do, and runs README.md's examples there.
set -eu

library=$(cd "$(dirname "$0")/.." && pwd)
project=$(mktemp -d)
trap 'rm -rf "$project"' EXIT
cd "$project"

stet new . tool empty
stet add "$library" field/keynav

cp "$library/examples/trees.key" src/
sed -n '/^```stet$/,/^```$/p' "$library/README.md" | grep -v '^```' > examples
{ grep '^import ' examples; grep -v '^import ' examples; } > src/main.stet
cat >> src/main.stet <<'END'

const trees: [u8] = embed "trees.key"

fn main() {
  show(trees.utf8_lossy())
  show_by_hand(:taxon(1))
  show_by_hand(:couplet(5))
  show_by_hand(:taxon(-1))
  show_measured("7 to 11")
  show_measured("11 to 7")
  show_with_allowance("0.05 cm")
  show_with_allowance("0")
  show_with_allowance("-1")

  // Another project can compare two drafts.
  Console.print("{keynav.parse(trees.utf8_lossy()) == keynav.parse(trees.utf8_lossy())}")
}
END

stet run src/main.stet > printed
diff - printed <<'END'
Yew
Scots pine
Larch
Rowan
Ash
Horse chestnut
Sycamore
Oak
Holly
Beech
Look at foliage
Robin
Jay
choice 2 of couplet 1 leads to the couplet at position 5, which the key doesn't have
choice 2 of couplet 1 leads to the taxon at position -1, which the key doesn't have
Lesser beetle
'11 to 7' is refused: an amount has to fit some value
Lesser or Greater
Lesser
'-1' is refused: an allowance is one number, written like 0.2 or 1 mm
true
END
