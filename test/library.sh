#!/bin/sh
# Adds the library to a new project, as its users do, and runs README.md's example there.
set -eu

library=$(cd "$(dirname "$0")/.." && pwd)
project=$(mktemp -d)
trap 'rm -rf "$project"' EXIT
cd "$project"

stet new . tool empty
stet add "$library" field/keynav

cp "$library/examples/trees.key" src/
sed -n '/^```stet$/,/^```$/p' "$library/README.md" | grep -v '^```' > src/main.stet
cat >> src/main.stet <<'END'

const trees: [u8] = embed "trees.key"

fn main() { show(trees.utf8_lossy()) }
END

stet run src/main.stet > printed
diff - printed <<'END'
Yew
Scots pine
Larch
Rowan
Ash
Horse chestnut
Sycamore
Oak
Holly
Beech
Look at foliage
END
