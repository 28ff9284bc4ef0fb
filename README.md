# Electrolyte batch costing

A library that turns a battery lab's recipes into weighed ingredients and project charges, and a
small command that drives it. It converts everything to mass, expands stock solutions, and allows
for purity and transfer losses. It reports two totals: what the project consumes, in materials,
dry-box time and tests, and what the new bottles cost to order.

## The command

    stet build
    tmp/main examples/plan.json           # prints examples/report.txt
    tmp/main --json - < examples/plan.json

It exits with 1 if the batch is refused, 2 if the arguments or the plan can't be read, and 3 if the
output couldn't be written.

Check a filled vessel against the Total row of its weigh sheet. The mass in the sheet's heading
leaves out the impurities that are weighed in with each ingredient, so it can be a little less.

## The library

`cost_batch` in src/costing.stet takes a `Plan`, which you can build in code or read from JSON. It
returns a `Costing`, or fails with a `Refusal` (src/refusal.stet). It does no input or output. From
a module in src/:

```stet
import json
import ./costing { Plan, cost_batch }

pub fn summary(plan_json: Str) -> Text {
  plan = json.decode_strict<Plan>(plan_json)
  costing = cost_batch(plan) catch refusal { return "refused: {refusal}" }
  "{costing.consumed_cost} consumed, {costing.order_cost} to order"
}
```

## A plan

Start from [examples/plan.json](examples/plan.json). A field marked ? can be left out.

| Field | What it holds |
|-|-|
| `project` | A name |
| `materials` | Each has `name`, `density`? in g/mL and `molar_mass`? in g/mol |
| `catalog` | Each has `sku`, `material`, `purity` in % by mass, the amount in a `bottle`, its `price`, and the amount `on_hand`? |
| `recipes` | Each has `name`, `min_purity`, the finished mix's `density`?, `salts`?, `solvents`, `blend_by`, `additives`? and `dry_box_minutes`? |
| `batch` | Each has `recipe`, the `amount` to end up with, and `tests`?, the number of samples for each test |
| `transfer_loss`? | The `percent`? and the `residue_grams`? that each transfer out of a mix loses |
| `dry_box`? | `hourly_rate` and `setup_minutes`? |
| `test_fees`? | Each test's fee for one sample |

- An amount is a number with `mg`, `g`, `kg`, `uL`, `mL`, `L`, `mmol` or `mol`, as in `"50 mL"`.
- A salt or an additive has a `name` and a `concentration` in `M`, `wt%` or `vol%` of the finished
  mix, or in `mol/kg` of the solvent blend. `M`, `vol%` and a batch by volume need the recipe's own
  density, since volumes don't add up when liquids mix.
- The solvents make up the rest. Each has a `name` and `parts`, by `"mass"`, `"volume"` or
  `"moles"` as `blend_by` says.
- Any ingredient can have its own `min_purity`, which can raise the recipe's but not lower it.
- A **stock solution** is a recipe that another one names as an ingredient, by mass or by volume.
  It's mixed once for the batch. A premix that you buy is just a material.
  **A recipe lists what is poured in,** so what a stock solution brings isn't counted toward the
  recipe's other concentrations. If you add 2 wt% of VC to a stock that already has some, you get
  the full 2 wt% on top, and adding it to a 1 M stock leaves a little under 1 M of salt.
- Numbers have up to six decimal places, and prices two. Masses are kept to the microgram.

NOTES.md says how products are chosen, spare bottles are taken out and costs are rounded.

## What's proved, and what's tested

Proved, for every batch that gets a costing:
- No weighing lists a purity below the one that its portion requires, even after a spare bottle is
  taken out, and a mix's portions require at least the mix's purity.
- Each product's order is the fewest whole bottles that cover what's used of that product beyond
  its stock on hand. That other products couldn't replace one of them is only tested.
- Each product's charge is its price for the mass used, to the nearest cent, and the totals are the
  sums of their lines.
- A mix's portions, before they're weighed up for purity, add up to its mass exactly.

Proved of single steps:
- A mix requires at least its recipe's purity.
- A weighing lists each product's real purity, and adds nothing to the use of one that's too impure.
- Converting an amount is refused, by the substance's name, if it lacks the density or the molar
  mass. So is the lookup that concentrations and blends use.
- The masses picked for a portion hold its pure mass, with less than a microgram over. So do those
  that it's given after a spare bottle is taken out. Picking refuses for purity only when none of
  the products that it's given is pure enough.
- What's drawn for a transfer is the least that delivers the amount wanted after its losses.
- The dry box and each test are charged at their rates.

How those steps are joined is only tested. That includes the formulas for concentrations and blends,
the size of a stock solution and the purity that it inherits, giving every portion its weighing,
finding a material's products and their masses, adding up what's used of each, and using the shelf
before ordering. Generated batches are compared with a slow model for those. Blends by moles,
reading a plan, the other refusals and the report are tested by examples.

These are also tested on generated batches, and not proved:
- No order has a spare bottle. Each bottle is struck off in turn, and what's left must fall short at
  some purity, allowing a microgram of rounding for each weighing (see the question in NOTES.md).
- What's ordered, which spare bottles go and how the rest is weighed agree with a slow model.
- The pure parts of a mix add up to its heading, and a printed sheet's total is the exact sum of its
  weights.

Overflow is checked at run time: a mass or a cost that doesn't fit in 64 bits is refused. A
sheet's total is printed exactly, however large it is.
