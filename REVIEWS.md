# Reviews

## 2027-01-07, after `use_first`

Two bugs were found: a slowdown, and a small one in a refusal. No wrong weight or charge, and no
panic, turned up otherwise.

### What was tried
- 24,000 random plans through the built program, against a separate model in exact fractions. They
  had stocks, premixes, finals, marks, tied prices, and bottles of a few grams or micrograms. The
  refusals, portions, makeups, ranking, marked stock and spare bottles all agreed.
- About 100 odd inputs: units, exponents, too many decimals, nulls, repeated keys, the 64-bit
  limits, control characters in names, a file cut short or doubled, its own output, and a full disk.
- The 32 given cases, 3,000 materials in 3,000 recipes, and stocks 1,000 deep.
- The library from another project, with README.md's sample and a marked `Product` built in code.

### Bug 1: a plan of 30 recipes with finals takes many minutes
**Input.** Each recipe blends the two before it with EMC, and tops up either LiPF6 or VC, by turns.
Run `python3 plan.py 28 | tmp/main -`, with this as plan.py:

```python
import json, sys
names = ["LiPF6", "VC", "EC", "EMC"]
def recipe(i):
    solvents = [f"R{i-1}", f"R{i-2}", "EMC"] if i > 1 else ["EC", "EMC"]
    name, amount = ("VC", "2 wt%") if i % 2 else ("LiPF6", "1 M")
    return {"name": f"R{i}", "min_purity": 99, "density": 1.2, "blend_by": "mass",
            "solvents": [{"name": s, "parts": 1} for s in solvents],
            "additives": [{"name": name, "concentration": amount, "final": True}]}
n = int(sys.argv[1])
print(json.dumps({"project": "p",
    "materials": [{"name": "LiPF6", "molar_mass": 151.905}] + [{"name": m} for m in names[1:]],
    "catalog": [{"sku": m, "material": m, "purity": 99.9, "bottle": "500 g", "price": 100}
                for m in names],
    "recipes": [recipe(i) for i in range(n)],
    "batch": [{"recipe": f"R{i}", "amount": "10 g"} for i in range(n)]}))
```

**Right answer.** A costing within a second or so. The plan is about 8 KB, and README.md said that
it takes stocks "thousands deep" for finals to take seconds. With `"final": false`, 30 of these
recipes take 0.003 s.

**What it did.** It ran with no output for about 2.5 times as long with each recipe that was added:

| Recipes | 20 | 24 | 26 | 28 | 30 |
|-|-|-|-|-|-|
| Seconds | 0.1 | 2.6 | 18 | 106 | stopped at 420 |

A chain in which each recipe pours just one earlier stock is fine, at 0.24 s for 1,000.

### Bug 2: a recipe with no room for solvent is costed at some amounts
**Input.**

```json
{"project": "p", "materials": [{"name": "FEC"}, {"name": "TTE"}, {"name": "EMC"}],
 "catalog": [{"sku": "FEC", "material": "FEC", "purity": 100, "bottle": "1 kg", "price": 10},
             {"sku": "TTE", "material": "TTE", "purity": 100, "bottle": "1 kg", "price": 10},
             {"sku": "EMC", "material": "EMC", "purity": 100, "bottle": "1 kg", "price": 10}],
 "recipes": [{"name": "r", "min_purity": 99, "blend_by": "mass",
              "solvents": [{"name": "EMC", "parts": 1}],
              "additives": [{"name": "FEC", "concentration": "50 wt%"},
                            {"name": "TTE", "concentration": "50 wt%"}]}],
 "batch": [{"recipe": "r", "amount": "30 g"}], "transfer_loss": {"percent": 2}}
```

**Right answer.** Exit 1, with "the salts and additives of r leave no room for solvent". They come
to 100%, and NOTES.md says that solutes that leave no room for solvent are refused. The same plan
is refused for 10, 20 or 40 g.

**What it did.** For 30 or 50 g it exited with 0. For 30 g the sheet says to weigh 0.000001 g of
EMC, and the order has a 1 kg bottle of EMC for that.

### For the owner to decide
README.md or NOTES.md allows each of these, so they aren't counted as bugs.
1. **Should an order mix bottle sizes?** Take EMC of 99.9% at 75 for 100 mL and 390 for 1 L, with
   none on hand. A batch of 1 L of it needs 1,001 mL, and the order is two litres for 780. One of
   each size would cover it for 465.
2. **Should a stock be weighed up for its impurities, as a material is?** Take a 50 wt% stock of a
   salt that's 95% pure, in EMC of 99.9%, and 100 g of a mix with a final 10 wt% `from` it. The
   stock's sheet has 10 g of pure salt in 20.536 g, and 20 g of that is poured. So the mix gets
   9.74 g of salt, while its makeup says 10.000 wt%. Weighed directly, it would get 10 g. Rule 4
   allows this, but rule 10 reads as if only rounding could move a final. At 99.9% the shortfall is
   only a thousandth of the salt.
3. **Should a microgram order a bottle?** Two mixes of 50 g and 49.9 g of EC need exactly one 100 g
   bottle of 99.9%. Each weighing rounds up, to 100.000001 g in all, so two bottles are ordered.
