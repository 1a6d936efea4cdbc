#!/bin/sh
# Runs the README's example with a gate added to each stage of its schedule. Moving to a stage
# doesn't change the state, so the gate has to give the same one just after the move as just before.
set -e
mkdir -p tmp

# Prints the example's last state, with the line in $1 put before or after each move, as $2 says.
state() {
  awk -v gate="    $1" -v where="$2" '
    /^```stet/ { inside = 1; next }
    !inside { next }
    /^```/ { exit }
    /indexbits.schedule/ { scheduled = 1 }
    scheduled && /move_to/ { print (where == "before" ? gate "\n" $0 : $0 "\n" gate); moves++; next }
    /^}/ { print "  register.restore()\n  Console.print(\"{register.items()}\")" }
    { sub("lab/indexbits", "indexbits"); print }
    END { exit !moves }
  ' README.md > tmp/readme.stet
  stet run tmp/readme.stet > tmp/readme.out
  tail -n 1 tmp/readme.out
}

for gate in "register.not_gate(2)" "register.swap_gate(0, 2)"; do
  before=$(state "$gate" before)
  after=$(state "$gate" after)
  if [ "$before" != "$after" ]; then
    echo "$gate gives $before before each move, but $after after it" >&2
    exit 1
  fi
done
