# Electrolyte batch costing

This program tells a battery lab what to weigh for a batch of electrolytes, what the batch costs its
project, and which bottles to order. You give it a *plan*, which has your recipes, your catalog of
products and the amounts that you want. It converts everything to mass, works out how much of each
stock solution to mix, and allows for impurities and for what's lost in each transfer.

It's a library, with a small command that drives it.

## Costing a batch

Build the command from this folder, and run it on the example:

    stet build
    tmp/main examples/plan.json

That plan asks for 50 mL of the electrolyte LP57, and for 60 g of LP57 with 2 wt% of the additive
VC:

```json
{
  "project": "NMC811 additive screen",
  "materials": [
    {"name": "LiPF6", "molar_mass": 151.905},
    {"name": "EC", "density": 1.32},
    {"name": "EMC", "density": 1.006},
    {"name": "VC"}
  ],
  "catalog": [
    {"sku": "PF-98", "material": "LiPF6", "purity": 98, "bottle": "100 g", "price": 95, "on_hand": "80 g"},
    {"sku": "PF-4N", "material": "LiPF6", "purity": 99.99, "bottle": "25 g", "price": 210, "on_hand": "4 g"},
    {"sku": "EC-500", "material": "EC", "purity": 99.95, "bottle": "500 g", "price": 180, "on_hand": "320 g"},
    {"sku": "EMC-100", "material": "EMC", "purity": 99.9, "bottle": "100 mL", "price": 75, "on_hand": "30 mL"},
    {"sku": "EMC-1L", "material": "EMC", "purity": 99.9, "bottle": "1 L", "price": 390},
    {"sku": "VC-25", "material": "VC", "purity": 99.5, "bottle": "25 g", "price": 140}
  ],
  "recipes": [
    {
      "name": "LP57",
      "min_purity": 99.5,
      "density": 1.2,
      "salts": [{"name": "LiPF6", "concentration": "1 M", "min_purity": 99.9}],
      "solvents": [{"name": "EC", "parts": 3}, {"name": "EMC", "parts": 7}],
      "blend_by": "mass",
      "dry_box_minutes": 45
    },
    {
      "name": "LP57 + 2% VC",
      "min_purity": 99.5,
      "solvents": [{"name": "LP57", "parts": 1}],
      "blend_by": "mass",
      "additives": [{"name": "VC", "concentration": "2 wt%"}],
      "dry_box_minutes": 15
    }
  ],
  "batch": [
    {"recipe": "LP57", "amount": "50 mL", "tests": {"Karl Fischer": 2}},
    {"recipe": "LP57 + 2% VC", "amount": "60 g", "tests": {"Karl Fischer": 2, "conductivity": 1}}
  ],
  "transfer_loss": {"percent": 2, "residue_grams": 0.25},
  "dry_box": {"hourly_rate": 40, "setup_minutes": 30},
  "test_fees": {"Karl Fischer": 18, "conductivity": 12.50}
}
```

The command prints this report:

```text
Project: NMC811 additive screen

Mix LP57: 123.214286 g, for 120.250000 g after transfer losses
Ingredient  From     Purity %     Weigh g
LiPF6       PF-4N       99.99   15.598948
EC          EC-500      99.95   32.301220
EMC         EMC-100      99.9   75.407237
Total                          123.307405

Mix LP57 + 2% VC: 61.479592 g, for 60.000000 g after transfer losses
Ingredient  From            Purity %    Weigh g
VC          VC-25               99.5   1.235771
LP57        stock solution            60.295533
Total                                 61.531304

Makeup of LP57 + 2% VC
Material     wt%  M
LiPF6     12.406  -
EC        25.678  -
EMC       59.916  -
VC         2.000  -

Consumed by the project
Item                             Quantity    Cost
LiPF6 (PF-4N)                 15.598948 g  131.03
EC (EC-500)                   32.301220 g   11.63
EMC (EMC-100)                 75.407237 g   56.22
VC (VC-25)                     1.235771 g    6.92
Dry box                            90 min   60.00
Karl Fischer on LP57            2 samples   36.00
Karl Fischer on LP57 + 2% VC    2 samples   36.00
conductivity on LP57 + 2% VC     1 sample   12.50
Total consumed                             350.30

New bottles to order
Product          Needed g  On hand g  Bottles    Each    Cost
LiPF6 (PF-4N)   15.598948   4.000000        1  210.00  210.00
EMC (EMC-100)   75.407237  30.180000        1   75.00   75.00
VC (VC-25)       1.235771   0.000000        1  140.00  140.00
Total to order                                         425.00
```

### Reading the report

**The weigh sheets** come first, in an order to make them in. Each is for one *mix*, which is all
that the batch needs of one recipe. Here LP57 is mixed once, both for its own 50 mL and for the
second recipe, which uses it as a *stock solution*. A sheet's heading gives the mass to mix, and how
much of that arrives after the transfer losses.

A *portion* is the pure mass of one ingredient in one mix, and a *weighing* is what goes on the
balance for it. That's a little more than the portion, since a product isn't quite pure. A weighing
has one row for each product that it takes, whether from a new bottle or from the *shelf*, which is
the stock that you have `on_hand`. The LiPF6 here is from PF-4N, because the cheaper PF-98 is less
pure than the recipe requires.

Check a filled vessel against the Total row of its sheet. The mass in the sheet's heading leaves out
the impurities that are weighed in with each ingredient, so it can be a little less.

**The makeup** says what a mix holds, if a stock solution or a bought mixture goes into it.

**The charge** is what the project consumes in materials, dry-box time and tests, which is 350.30
here. It pays for just the grams that it uses, at the catalog's price, even if they were on the
shelf.

**The order** is the whole bottles that cover what the shelf lacks. They cost 425.00 here, which
isn't a further charge to the project.

### JSON and exit codes

With `--json` the command prints the same costing as JSON. With `-` in place of a file, it reads the
plan from standard input:

    tmp/main --json - < examples/plan.json

If a batch can't be costed, as when a conversion needs a density that the plan lacks, it's *refused*
with a message that names what to look at. The command then exits with 1. It exits with 2 if the
arguments or the plan can't be read, and with 3 if the output couldn't be written.

## Writing a plan

Start from [examples/plan.json](examples/plan.json). A field marked ? can be left out, and a plan
with an unknown field can't be read. Each entry of `batch` is called a *job*.

| Field | What it holds |
|-|-|
| `project` | A name |
| `materials` | Each has `name`, `density`? in g/mL, `molar_mass`? in g/mol, and what it `contains`? if it's a premix |
| `catalog` | Each has `sku`, `material`, `purity` in % by mass, the amount in a `bottle`, its `price`, the amount `on_hand`? and `use_first`? |
| `recipes` | Each has `name`, `min_purity`, the finished mix's `density`?, `salts`?, `solvents`, `blend_by`, `additives`? and `dry_box_minutes`? |
| `batch` | Each has `recipe`, the `amount` to end up with, and `tests`?, the number of samples for each test |
| `transfer_loss`? | The `percent`? and the `residue_grams`? that each transfer out of a mix loses |
| `dry_box`? | `hourly_rate` and `setup_minutes`?, which are only charged if a mix takes time there |
| `test_fees`? | Each test's fee for one sample |

- An amount is a number with `mg`, `g`, `kg`, `uL`, `mL`, `L`, `mmol` or `mol`, as in `"50 mL"`.
- A salt or an additive has a `name` and a `concentration` in `M`, `wt%` or `vol%` of the finished
  mix, or in `mol/kg` of the solvent blend. `M`, `vol%` and a batch by volume need the recipe's own
  density, since volumes don't add up when liquids mix.
- The solvents make up the rest. Each has a `name` and `parts`, by `"mass"`, `"volume"` or
  `"moles"` as `blend_by` says. Salts and additives that come to 100% of the mix's mass or more are
  refused at every amount.
- A purity is a percentage above 1 and at most 100, so write 99.9 and not 0.999. A plan with any
  other can't be read, even if the batch doesn't use that product or recipe.
- Any ingredient can have its own `min_purity`, which can raise the recipe's but not lower it.
- A density, a material's or a recipe's, is in g/mL, above 0 and at most 25. A molar mass is in
  g/mol, and at least 1. A plan with any other can't be read, even if the batch doesn't use it.
- Numbers have up to six decimal places, and prices two. All prices are in one currency.
- Masses are kept to the microgram. A mass or a cost that doesn't fit in 64 bits is refused, but a
  sheet's Total is printed exactly, however large it is.

## Stock solutions

A stock solution, or *stock*, is a recipe that another one names as an ingredient, by mass or by
volume. It's mixed once for the batch.

- Each use is weighed up for the stock's impurities, at any depth: its row is its portion, times the
  stock's Total, over the mass in the stock's heading. That's rounded down to a microgram, so that
  the stock never runs short. In the JSON and the library it's the `mass` of an entry in `pours`,
  which also has the `mix` and the `portion`.
- A stock is held to the strictest purity among its own recipe and all its uses. So one strict use
  raises the purity of the whole stock, however small the use is. That can raise the charge and the
  order.
- **A concentration is what's poured in,** unless you make it final (see below), so what a stock
  brings isn't counted toward it. If you add 2 wt% of VC to a stock that already has some, you get
  the full 2 wt% on top, and adding it to a 1 M stock leaves a little under 1 M of salt.
- `mol/kg` counts all of a stock as solvent, including any salt that it already has.

## Premixes

A *premix* is a mixture that you buy ready made. List it as a material, and say what it `contains`.
Each entry has a `name` and a `concentration` in `M`, `wt%` or `vol%` of the premix itself, and `M`
and `vol%` need its density.

    {"name": "LP30", "density": 1.28, "contains": [{"name": "LiPF6", "concentration": "1 M"}]}

It's bought, weighed up for purity and charged as one material. Its contents describe its pure mass.
They have to be in `materials`, but needn't be in the catalog.

## Final concentrations

Give a salt or an additive `"final": true`, and it's a *final*: its concentration is the total in
the finished mix. That counts what the recipe's other ingredients bring, through premixes and stocks
at any depth, and only the difference, or *top-up*, is poured. This recipe takes the 1 M stock LP57
up to 1.2 M, and gets 0.1 wt% of VC from another recipe, named VC stock:

    {"name": "1.2 M", "min_purity": 99.5, "density": 1.22,
     "salts": [{"name": "LiPF6", "concentration": "1.2 M", "final": true}],
     "additives": [{"name": "VC", "concentration": "0.1 wt%", "final": true, "from": "VC stock"}],
     "solvents": [{"name": "LP57", "parts": 1}], "blend_by": "mass"}

- `from` names the stock or premix that the top-up is poured as. The sheet's row then names that,
  and a stock's use is a transfer like any other. To dilute a stock, take the final `from` it, and
  list what you dilute it with as the solvents.
- Top-ups displace solvent, and so what the solvent brings. They're worked out together from the
  recipes' figures, and each is rounded to the nearest microgram. The solvents make up the rest.
  Those figures leave out impurities.
- If the other ingredients supply a final, so that its top-up is under a microgram either way, it
  has no row or transfer. A stock that nothing then needs isn't mixed or charged.
- A final's own `min_purity` holds for that material wherever the mix gets it. Inside a stock it
  doesn't raise the other ingredients', but the stock is mixed once, so its other uses get that
  purity too. A premix that brings some has to meet it as a product.

A batch is refused, with the names to look at, if it uses a recipe or a premix where:
- the other ingredients already bring too much of a final
- no amounts reach the finals and leave some solvent, or several sets do
- a final is in `mol/kg`, is itself a stock or a premix, or repeats another final's material
- a `from` has no `final`, holds none of its ingredient, or holds another of that recipe's finals
- a premix's contents are in `mol/kg`, exceed its mass, or name anything but a material without
  contents
- a conversion lacks a density or a molar mass

**The limits.** The recipes' figures are exact, unless they pass through many stocks on their way to
a final. Then they're rounded to 256 binary places, or to as many more as it takes for each weight
to be right to a microgram. A top-up or a makeup's figure that's exactly on a half may then round
either way. If it would take over a thousand decimal places to tell whether one set of amounts
reaches the finals, they're refused.

A hundred recipes that each blend earlier ones and have a final take well under a second. A thousand
that each also take their final `from` an earlier one can take ten seconds.

## The makeup

After the sheet of each mix that pours a stock or a premix, the report says what's in it. This mix
is the premix LP30, with FEC added and its salt topped up:

    Makeup of LP30 + 10% FEC
    Material         wt%      M
    LiPF6         11.685  1.000
    FEC           10.000  1.226
    rest of LP30  78.315      -

There's a row for each material in the mix, at any depth, in the order of `materials`. Whatever a
premix doesn't list is its rest. The numbers come from the recipes' figures, leave out impurities,
and have three decimals, with a half going up. M is a dash for a rest, or if the mix has no density
or the material no molar mass.

In the JSON and the library every mix has a `makeup`, whose rows have `name`, `wt_percent` and
`molar`, which is null for a dash.

## The order

Each material gets its cheapest order, from any mix of its products. It's the order's price that's
made least, so the project's charge may rise.

A first order is made one shortfall at a time, and it stays unless another is cheaper. So at an
equal price it may have more bottles than another, or depend on how the jobs are listed. If others
are cheaper, then among the cheapest you get the fewest bottles, and then more of the first product
in the catalog where they differ.

An order has to supply every weighing, and each of those rounds up to a microgram. So a microgram
may need a bottle: 50 g and 49.9 g of a 99.9% product take 100.000001 g, or two bottles of 100 g.

**The limit.** The order is sure to be the cheapest if a material has **at most six products** that
are pure enough to use, and its cheapest order has **at most 100 bottles**. Beyond that the search
stops after a fixed 100,000 steps, which often still finds it. If not, a dearer order stands. That's
never dearer than the first order, and it's the same on every run.

A material usually takes under a millisecond. Six products at almost the same price for a pure gram,
and near 100 bottles, can take a second or so.

[NOTES.md](NOTES.md) says how products are chosen, spare bottles are taken out and costs are
rounded.

## Opened bottles

Give a product `"use_first": true`, and its stock on hand is weighed before any other stock or new
bottle of that material, whatever the prices. In the library, that's `use_first` in a `Product`.

    {"sku": "EMC-100", "material": "EMC", "purity": 99.9, "bottle": "100 mL", "price": 75,
     "on_hand": "30 mL", "use_first": true}

- It holds for premixes and inside stock solutions too, but never where the product is too impure.
- If several products of a material are marked, the cheapest for a pure gram goes first. When they
  run out, the rest is found as usual.
- The mark is only about what's on hand, and covers all of that, even if it's more than a bottle. It
  doesn't make that product the one to order, and what's left in its new bottles has no priority.
- Marked stock is charged at its catalog price, so the project's charge may rise.
- A material's rows are still listed cheapest first, in the report and the JSON, whichever was used
  first.
- `false` is the same as leaving it out. With anything but `true` or `false`, the plan can't be
  read.

## The library

`cost_batch` takes a `Plan`, which you can build in code or read from JSON. It returns a `Costing`,
or fails with a `Refusal`. It does no input or output. electrolyte.stet lists the types. In your own
project, run `stet add THIS_FOLDER lab/electrolyte`, and then write:

```stet
import json
import lab/electrolyte { Plan, cost_batch }

pub fn summary(plan_json: Str) -> Text {
  plan = json.decode_strict<Plan>(plan_json)
  costing = cost_batch(plan) catch refusal { return "refused: {refusal}" }
  "{costing.consumed_cost} consumed, {costing.order_cost} to order"
}
```

A `Plan` can't hold a purity, a density or a molar mass that's out of range. In code, such a literal
doesn't compile, and a number that you work out panics as it's stored, so test it first with
`Purity.of`, `Density.of` or `MolarMass.of`.

## What's proved, and what's tested

`stet prove --thorough` checks the proofs, and `stet test --thorough --scripts` runs the tests.

### Proved

These are proved of `cost_batch`, for every plan that gets a costing:
- **Mixes.** Each job's recipe is mixed, once, and each stock solution is mixed ahead of its uses. A
  mix has a portion for each ingredient of its recipe, though a final may have none, and those add
  up to its mass exactly. Nothing is mixed unless a job or another mix draws on it.
- **Losses.** A mix is just large enough for a separate transfer to each job and to each use in
  another mix, so that each still gets its amount after the losses. A job's amount is first rounded
  down to a microgram. This is about pure masses, and what's really in a stock's vessel is only
  tested.
- **Purity.** Nothing is weighed or charged from a product that's less pure than its recipe or the
  ingredient itself requires. A stock solution is as pure as each of its uses requires, to any
  depth. A final's own purity holds wherever its mix gets that material, even from a stock or a
  premix. Every purity in the plan is above 1, whether it's used or not.
- **Weighing.** Each portion that isn't a stock solution has one weighing, from the catalog's
  products of that material. At their listed purities it holds the portion's pure mass, with less
  than a microgram over.
- **Stocks.** Each portion that is a stock solution has one pour. That's the portion, times all
  that's weighed and poured into the stock, over the stock's mass, rounded down to a microgram.
- **Charges.** Each product is charged once, for just the mass that's weighed of it, at its catalog
  price, to the nearest cent. If any mix takes time in the dry box, that's charged for its setup and
  each mix, and otherwise for nothing. Each job's tests are charged at their fees. The totals are
  the sums of their lines.
- **The order.** Each product's order is the fewest whole bottles that cover what's weighed of it
  beyond its stock on hand.
- **Spare bottles.** Strike any one bottle off the order, and there's too little of that material
  that's pure enough. This allows each weighing an extra microgram for rounding, so a bottle may
  stay if the rest would only just do (see NOTES.md).
- **Marked stock.** If any is left on the shelf, then every weighing that it's pure enough for comes
  wholly from marked stock on hand. That's proved unless the material is weighed again, after losing
  a spare bottle or for a cheaper order, and then it's checked on every call.
- **Units.** No density in the plan is above 25, and no molar mass is below 1, used or not.
- **Missing properties.** No job, no recipe that's mixed, no premix that's poured and no product
  that's pure enough to use needs a density or a molar mass that the plan lacks. Such a plan is
  refused.

If a plan is refused for a density or a molar mass, it's proved that what's named does lack it, and
that one of the plan's jobs, recipes, premixes or products would need it.

It's also proved that a material's products are ranked by their exact price for a pure gram, and at
equal prices as they are in the catalog.

### Checked on every call

These are checked on every call instead. If one failed, the program would panic and give no costing:
- Marked stock still goes first when a material is weighed again.
- A product that loses a spare bottle doesn't then run out. The proof about spare bottles relies on
  this check.
- A cheaper order that the search finds does supply every weighing. The proof about spare bottles
  relies on this too.
- By the figures that are carried for its ingredients, and before rounding to micrograms, a recipe's
  top-ups give each final exactly its concentration.

Overflow is checked at run time too, but that gives a refusal and no panic.

### Only tested

The proofs stop there. They'd all hold if every plan were refused for some other reason. These are
only tested, on generated batches, with a slow model for the masses, the choices and the refusals:
- A sound plan gets its costing. It's only refused for a purity that no product meets, for a
  property that the batch itself needs or for finals that can't be met.
- A recipe whose salts and additives come to 100% or more is refused, whatever its amount.
- No portion is held to more purity than was asked for. "Pure enough", in the rules above, means for
  the purity that the portion is held to.
- How a mix is divided among its ingredients, by their concentrations and parts. That includes
  blends by mass, volume and moles, and stock solutions as solvents, salts and additives.
- That what's poured of a stock holds its portion's pure mass, apart from rounding, and that the
  stock's vessel has enough for every use after the losses.
- That following the sheets gives each final its concentration in the mix's pure mass, apart from
  rounding. That includes each top-up's mass, and which ones are left out.
- That each weight is right to a microgram when the figures have passed through many stocks.
- The rows and figures of the makeups.
- That the order is the cheapest within the limit, how ties are settled, and that it's never dearer
  than the first order. Small plans are compared with trying every order, and ones of up to 100
  bottles with a table of the best order for each mass.
- Which products are chosen, that the shelf is used before ordering, which spare bottles go, and how
  the rest is then weighed. That includes that the weighings, the order and the rows follow the
  ranking.
- That the batch uses as much marked stock as any sharing could, and which marked product goes
  first. A mark with nothing on hand does nothing.
- The printed report has every weight, makeup, charge and bottle of the costing, and a sheet's total
  is the exact sum of its weights.
- No plan's numbers cause a panic.

The claims and the code read the same tables of units and concentrations (src/units.stet), so only
tests check those. Reading a plan, the JSON output and the other refusals are tested by examples.
