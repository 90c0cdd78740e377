# How the other scripts here begin their sessions. They source this file, which isn't run by itself.

# Prints the start of a session in which Ann has added $1 shapes. The rest are its people.
start_with_shapes() {
  count=$1
  shift
  echo "people $*"
  seq -f 'ann: add s%g at 0 0 red' "$count"
}

# The same, with all of those shapes in the group @g.
start_with_group() {
  start_with_shapes "$@"
  echo "ann: group $(seq -f 's%g' -s ' ' "$1") as @g"
}
