#!/bin/sh
# Adds the library to a new project, as a retailer would, and edits the example order from there.
set -eu

library=$(cd "$(dirname "$0")/.." && pwd)
folder=$(mktemp -d)
trap 'rm -rf "$folder"' EXIT

stet new "$folder/shop" tool empty
cd "$folder/shop"
stet add "$library" shop/revisions
cp "$library/examples/order.json" src/

cat > src/main.stet <<'END'
import json { Json }
import shop/revisions { EditRequest }
import shop/revisions/orders { Order }
import shop/revisions/rates { Rates }
import shop/revisions/settling
import shop/revisions/wording

const example: [u8] = embed "order.json"

data Input is Json { order: Order, rates: Rates, request: EditRequest }

fn main() {
  input = json.decode_strict<Input>(example)
  revision = revisions.revise(input.order, input.request, input.rates)
  :confirm(outcome) = settling.next(revision, [:approved]) else panic("it was approved")
  Console.print(wording.confirmation(outcome.confirmation))
}
END

stet run > confirmation.txt
grep -x 'Total 73.53' confirmation.txt
