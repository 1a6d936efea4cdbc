#!/bin/sh
# Proves a program of a user's whose claims rely on this package's, with an item type of its own.
# `stet add` leaves proofs/found/ behind, so every proof that it needs is searched for afresh. That
# takes a few minutes. Run it from the project's top after you change or prune a proof.
set -e
package=$PWD
folder=$(mktemp -d)
trap 'rm -rf "$folder"' EXIT
stet new "$folder/user" tool empty
cd "$folder/user"
stet add "$package" lab/indexbits
cat > src/main.stet <<'END'
import lab/indexbits { Mapping }

data Amplitude { re: F32, im: F32 }

fn reorder(edit items: [Amplitude], mapping: Mapping) fails indexbits.Error {
  claim if succeeds { mapping.reorders(old items, items) }

  _ = indexbits.permute(edit items, mapping)
}

fn main() {
  var items = List.filled(8, Amplitude { re: 0.0, im: 1.0 })
  reorder(edit items, Mapping.of([2, 1, 0]))
}
END
stet prove --thorough
