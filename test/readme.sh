#!/bin/sh
# Checks that the README's example prints what the README shows. It then runs the example with a
# gate added to each stage. Moving to a stage doesn't change the state, so the gate has to give the
# same one just after the move as just before.
set -e
mkdir -p tmp

# Prints the README's first block in the language $1.
block() {
  awk -v opening='```'"$1" '
    $0 == opening { inside = 1; next }
    inside && /^```/ { exit }
    inside
  ' README.md
}

# Runs the example that's on standard input, and leaves what it prints in tmp/readme.out.
run() {
  sed 's#lab/indexbits#indexbits#' > tmp/readme.stet
  stet run tmp/readme.stet > tmp/readme.out
}

# Prints the example's last state, with the line in $1 put before or after each move, as $2 says.
state() {
  block stet | awk -v gate="    $1" -v where="$2" '
    /move_to/ { print (where == "before" ? gate "\n" $0 : $0 "\n" gate); moves++; next }
    { print }
    END { exit !moves }
  ' > tmp/readme.gated
  run < tmp/readme.gated
  tail -n 1 tmp/readme.out
}

block stet | run
block text | diff - tmp/readme.out

for gate in "register.not_gate(2)" "register.swap_gate(0, 2)"; do
  before=$(state "$gate" before)
  after=$(state "$gate" after)
  if [ "$before" != "$after" ]; then
    echo "$gate gives $before before each move, but $after after it" >&2
    exit 1
  fi
done
