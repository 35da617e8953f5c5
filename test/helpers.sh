# What the scripts share. This has no #! line, so that it isn't run as a test of its own.

sample=$(dirname "$0")/../samples/half-season.csv

# Checks that these arguments give the plain version's counts on one core, on three and on all of
# them. The counts are left in the file fast.
expect_plain_counts() {
  "$PROGRAM" "$@" --counts --plain > plain
  for cores in STET_CORES=1 STET_CORES=3 ''; do
    env $cores "$PROGRAM" "$@" --counts > fast
    cmp plain fast || { echo "the counts differ from --plain's for: $cores $*"; exit 1; }
  done
}

# Checks that the program takes at most $1 seconds with the other arguments. Its output is left in
# the file report.
expect_within() {
  limit=$1
  shift
  started=$(date +%s)
  "$PROGRAM" "$@" > report
  seconds=$(($(date +%s) - started))
  [ "$seconds" -le "$limit" ] || { echo "this took $seconds s, not $limit: $*"; exit 1; }
}
