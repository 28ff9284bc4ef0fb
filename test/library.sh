#!/bin/sh
# Adds the library to another project, which costs the example. It runs in an empty folder.
set -eu

library=$(cd "$(dirname "$0")/.." && pwd)
stet new caller tool empty > /dev/null
cd caller
stet add "$library" lab/electrolyte
cp "$library/examples/plan.json" src/

cat > src/main.stet <<'END'
import json
import lab/electrolyte { Amount, Job, Number, Plan, cost_batch }

const example: [u8] = embed "plan.json"

fn summary(plan: Plan) -> Text {
  costing = cost_batch(plan) catch refusal { return "refused: {refusal}" }
  "{costing.consumed_cost} consumed, {costing.order_cost} to order, {costing.pours[0].mass} g poured"
}

fn main() {
  var plan = json.decode_strict<Plan>(example)
  if Env.args() is [field, text] {
    number = Number.read(text) else panic("no number")
    match "{field}" {
      "purity" => plan.catalog[0].purity = number
      "density" => plan.materials[2].density = number
      "mix_density" => plan.recipes[0].density = number
      else => plan.materials[0].molar_mass = number
    }
  }

  Console.print(summary(plan))
  plan.catalog[4].on_hand = plan.catalog[4].bottle
  Console.print(summary(plan))
  plan.catalog[3].use_first = true
  Console.print(summary(plan))
  plan.batch.push(Job { recipe: "LP57 + 2% VC", amount: Amount { value: 5, unit: :milliliter } })
  Console.print(summary(plan))
}
END

stet run src/main.stet > out
diff - out <<'END'
350.30 consumed, 425.00 to order, 60.295533 g poured
323.31 consumed, 350.00 to order, 60.295533 g poured
334.11 consumed, 350.00 to order, 60.295533 g poured
refused: LP57 + 2% VC has no density, so its volume can't be converted to mass
END

# A figure that the caller works out is tested as it's put in the plan, so there's nothing to cost.
stet build src/main.stet --dev -o caller > /dev/null
for figure in "purity 0.999" "density 1006" "mix_density 1200" "molar_mass 0.151905"; do
  if ./caller $figure > out 2> err; then
    echo "a $figure was costed"
    exit 1
  fi

  grep -qF "doesn't meet its type's" err
  test ! -s out
done
