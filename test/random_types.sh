#!/bin/sh
# Builds random glyph types, and checks their ranges. To try others, pass a seed and a count. The
# program is left in tmp/, to look up a type that fails.
set -eu
seed=${1:-1}
mkdir -p tmp
stet run fuzz/generate.stet -- "$seed" "${2:-400}" > "tmp/types_$seed.stet"
stet run "tmp/types_$seed.stet"
