#!/bin/sh
# Builds random nested records, and checks that each comes back or stops the build. To try others,
# pass a seed and a count. The program is left in tmp/, to look up a type that fails.
set -eu
seed=${1:-1}
mkdir -p tmp
stet run fuzz/records.stet -- "$seed" "${2:-200}" > "tmp/records_$seed.stet"
stet run "tmp/records_$seed.stet"
