# Reviews

These describe the program as it was then. Both bugs have since been fixed, and the owner has
settled questions 1 to 8. README.md and NOTES.md say what holds today.

## 2027-01-07, after `use_first`

Two bugs were found: a slowdown, and a small one in a refusal. No wrong weight or charge, and no
panic, turned up otherwise.

### What was tried
- 24,000 random plans through the built program, against a separate model in exact fractions. They
  had stocks, premixes, finals, marks, tied prices, and bottles of a few grams or micrograms. The
  refusals, portions, makeups, ranking, marked stock and spare bottles all agreed.
- About 100 odd inputs: units, exponents, too many decimals, nulls, repeated keys, the 64-bit
  limits, control characters in names, a file cut short or doubled, its own output, and a full disk.
- The 32 given cases, 3,000 materials in 3,000 recipes, and stocks 1,000 deep.
- The library from another project, with README.md's sample and a marked `Product` built in code.

### Bug 1: a plan of 30 recipes with finals takes many minutes
**Input.** Each recipe blends the two before it with EMC, and tops up either LiPF6 or VC, by turns.
Run `python3 plan.py 28 | tmp/main -`, with this as plan.py:

```python
import json, sys
names = ["LiPF6", "VC", "EC", "EMC"]
def recipe(i):
    solvents = [f"R{i-1}", f"R{i-2}", "EMC"] if i > 1 else ["EC", "EMC"]
    name, amount = ("VC", "2 wt%") if i % 2 else ("LiPF6", "1 M")
    return {"name": f"R{i}", "min_purity": 99, "density": 1.2, "blend_by": "mass",
            "solvents": [{"name": s, "parts": 1} for s in solvents],
            "additives": [{"name": name, "concentration": amount, "final": True}]}
n = int(sys.argv[1])
print(json.dumps({"project": "p",
    "materials": [{"name": "LiPF6", "molar_mass": 151.905}] + [{"name": m} for m in names[1:]],
    "catalog": [{"sku": m, "material": m, "purity": 99.9, "bottle": "500 g", "price": 100}
                for m in names],
    "recipes": [recipe(i) for i in range(n)],
    "batch": [{"recipe": f"R{i}", "amount": "10 g"} for i in range(n)]}))
```

**Right answer.** A costing within a second or so. The plan is about 8 KB, and README.md said that
it takes stocks "thousands deep" for finals to take seconds. With `"final": false`, 30 of these
recipes take 0.003 s.

**What it did.** It ran with no output for about 2.5 times as long with each recipe that was added:

| Recipes | 20 | 24 | 26 | 28 | 30 |
|-|-|-|-|-|-|
| Seconds | 0.1 | 2.6 | 18 | 106 | stopped at 420 |

A chain in which each recipe pours just one earlier stock is fine, at 0.24 s for 1,000.

### Bug 2: a recipe with no room for solvent is costed at some amounts
**Input.**

```json
{"project": "p", "materials": [{"name": "FEC"}, {"name": "TTE"}, {"name": "EMC"}],
 "catalog": [{"sku": "FEC", "material": "FEC", "purity": 100, "bottle": "1 kg", "price": 10},
             {"sku": "TTE", "material": "TTE", "purity": 100, "bottle": "1 kg", "price": 10},
             {"sku": "EMC", "material": "EMC", "purity": 100, "bottle": "1 kg", "price": 10}],
 "recipes": [{"name": "r", "min_purity": 99, "blend_by": "mass",
              "solvents": [{"name": "EMC", "parts": 1}],
              "additives": [{"name": "FEC", "concentration": "50 wt%"},
                            {"name": "TTE", "concentration": "50 wt%"}]}],
 "batch": [{"recipe": "r", "amount": "30 g"}], "transfer_loss": {"percent": 2}}
```

**Right answer.** Exit 1, with "the salts and additives of r leave no room for solvent". They come
to 100%, and NOTES.md says that solutes that leave no room for solvent are refused. The same plan
is refused for 10, 20 or 40 g.

**What it did.** For 30 or 50 g it exited with 0. For 30 g the sheet says to weigh 0.000001 g of
EMC, and the order has a 1 kg bottle of EMC for that.

### For the owner to decide
README.md or NOTES.md allows each of these, so they aren't counted as bugs.
1. **Should an order mix bottle sizes?** Take EMC of 99.9% at 75 for 100 mL and 390 for 1 L, with
   none on hand. A batch of 1 L of it needs 1,001 mL, and the order is two litres for 780. One of
   each size would cover it for 465.
2. **Should a stock be weighed up for its impurities, as a material is?** Take a 50 wt% stock of a
   salt that's 95% pure, in EMC of 99.9%, and 100 g of a mix with a final 10 wt% `from` it. The
   stock's sheet has 10 g of pure salt in 20.536 g, and 20 g of that is poured. So the mix gets
   9.74 g of salt, while its makeup says 10.000 wt%. Weighed directly, it would get 10 g. Rule 4
   allows this, but rule 10 reads as if only rounding could move a final. At 99.9% the shortfall is
   only a thousandth of the salt.
3. **Should a microgram order a bottle?** Two mixes of 50 g and 49.9 g of EC need exactly one 100 g
   bottle of 99.9%. Each weighing rounds up, to 100.000001 g in all, so two bottles are ordered.

## 2027-01-07, a second look

No new bug was found. The code is as it was for the review above, so its two bugs are still open.

### What was tried
- 5,000 random plans of a lab's size, each costed again with one thing changed. Other units for the
  same amounts, and the recipes or materials listed in another order, changed no weight or charge.
  Once the order was put on the shelf, nothing more was ordered. Shuffled jobs, more stock and a
  laxer purity led to questions 4 and 5 below.
- Rule 12: those plans without their marks, against a build from before `use_first` (a264a23). The
  reports and the JSON were the same.
- 40,000 plans with up to 20 extreme numbers each. None panicked or took a second, and every makeup
  added up to 100%, apart from its rounding.
- Amounts as people type or paste them, such as `1,000 mL`, `2 x 25 mL`, `1 mM` or a no-break space.
  Each was read rightly or refused. Also a byte-order mark, UTF-16, Chinese and empty names, and a
  material named `Total`.
- A plan through a link, a slow pipe and a file name that isn't UTF-8, and closed input and output.
- The library from another project: a premix and a final built in code, a `Refusal` matched by its
  kind, and a `Plan` and a `Costing` written as JSON and read back.
- Other large shapes. A screen of 20,000 recipes with six finals each took 1.4 s, and one recipe
  with 1,000 finals took 0.1 s. The slowest was a chain of 1,000 stocks that each add a new material
  as a final, at 11 s and 2.7 GB, which is far beyond a lab's plan.

### More on bug 2
Additives that come to just over 100% get through too. In its plan, take three additives of
33.333334 wt% and no loss. That's costed for 1 g or 10 g, with a bottle ordered for the solvent, and
refused for 100 g.

### For the owner to decide
README.md or NOTES.md allows each of these. The numbers go on from the review above. In 4 and 5 the
recipes are plain EMC of density 1.006, which is sold at 99.9% for 75 (100 mL) or 390 (1 L).

4. **Should a shortfall be ordered for all purities together?** Two recipes of 490 g at 99.9% order
   one litre, for 390. Relax one of them to 99.5%, and the order is ten small bottles for 750, and
   the project's charge goes from 380.30 to 731.35. More stock can do the same: 550 g at 99.9% and
   440 g at 99.5% order the litre, but with 50 g of the small product on hand they order ten small
   bottles. Unlike question 1, this needs no mix of sizes, since the one litre covers each batch.
5. **Should the order of the jobs change the price?** Jobs for two recipes at 99.9%, of 50 g and
   then 1,050 g, order 465 of bottles and charge 460.90. Listed the other way round, they order 780
   and charge 426.87.
6. **Should `mol/kg` count a stock's salt as solvent?** Add 1 mol/kg of Zn(TFSI)2 (625.68 g/mol) to
   a stock of 21 mol/kg LiTFSI (287.09 g/mol) in water. It's measured against the whole stock, so
   10 g of the mix gets 3.85 g of it, which is 7 mol for a kg of water. With both salts in one
   recipe it gets 0.82 g. A `final` can't be in `mol/kg`, and the makeup shows no molality.
7. **Should a density or a molar mass in the wrong unit be refused,** as a purity of 0.999 is? In
   examples/plan.json, give EMC 1006 (kg/m³). Its 30 mL on the shelf then count as 30 kg, so none is
   ordered, and it's charged 0.06 and not 56.22. With 0.151905 (kg/mol) for LiPF6, the sheet has
   0.015599 g of salt and not 15.598948 g. Neither gives a warning.
8. **Should one small, strict use raise the purity of a whole stock without a word?** In
   examples/plan.json, take off the salt's own purity, set both recipes to 98%, and ask for 500 mL
   of LP57 and 1 g with VC, with no tests. Raising just that gram to 99.5% takes the charge from
   473.60 to 1,051.24, and the order from 440 to 1,070. The report doesn't say why.
