# Notes

## Open questions
None.

## Rules that must always hold
1. An ingredient that's less pure than my recipe requires is never weighed out or priced, even
   inside a stock solution, or to save a bottle.
2. My order is whole bottles. It and my shelf cover the batch, and if I strike any one bottle off
   the order they don't. A bottle isn't spare if the weighing rule below needs it, because each
   weighing rounds up to a microgram, even if another sharing of the rest would just fit.
3. If a conversion needs a density or a molar mass that I didn't give, nothing is guessed. The batch
   is refused, and I'm told which ingredient lacks it.
4. No mass appears or vanishes: the pure parts of a mix's ingredients add up to the mass in its
   sheet's heading. Each ingredient is weighed up for its purity, to the next microgram, and takes
   the place of no solvent. A stock solution is weighed up too, so what I pour of it holds its
   portion's pure mass, apart from rounding.
5. After the transfer losses, I still have as much as I asked for, and enough of each stock for
   every use.
6. My project pays for what it uses and not for whole bottles, and its charge is the sum of its
   materials, dry-box time and tests.
7. A weigh sheet ends with a total, which is exactly the sum of its weights, stock solutions
   included.
8. No plan with a purity of 1 or less, a density above 25 or a molar mass below 1 is ever costed,
   even by the library.
9. My project pays for the dry box only if something in the batch is mixed there. It then pays once
   for the setup, and once for the minutes of each recipe that's mixed, whatever its amount, and
   even as a stock solution. If there are such minutes and no hourly rate, the batch is refused.
10. If I follow the sheets, each final ingredient is in its mix at the concentration that I asked
    for, from all sources together, apart from rounding to micrograms.
11. Stock that I mark `use_first` isn't left on the shelf if the batch could have used it in place
    of unmarked stock or a new bottle. It can't be used where it's too impure, by rule 1.
12. Within the limit in README.md, no cheaper order of whole bottles supplies my batch. Beyond it,
    my order is never dearer than the first order below, and it's the same on every run.

## Other rules
These are the ones that neither SPEC.md nor README.md gives.

### Mixing
- Each batch entry, and each use of a stock solution, is one transfer. The percentage comes off
  what's drawn, and then the residue. The mix is scaled up to cover both, in the same proportions.
- A job's amount, a bottle and the stock on hand are each rounded down to a microgram, so rule 5
  holds to the microgram.
- The impurities in a stock are spread evenly, and a mix's are extra to the amount that I ask for.
  So a job on a stock isn't weighed up, and nor is a transfer's residue.
- Weighing from a bottle loses nothing, and test samples come out of the amount that was asked for.
- The room for solvent goes by mass, so `vol%` and `M` count for the mass that they convert to. A
  recipe with a sliver of room is still refused at an amount whose rounded portions leave none.
- A premix's contents are converted whenever the batch uses it, since the makeup needs them. Ones
  that repeat a material add up, and an empty `contains` is the same as none. A premix that lists
  all of its mass has no rest.

### Finals
- A top-up that's too small to pour still counts in the makeup's figures, but a material that only
  it would bring has no row.
- A top-up that's exactly halfway between two micrograms goes to the even one, as any salt or
  additive does, unless its figures have been rounded as README.md describes.
- Finals that leave no more than 1 part in 2^100 for solvent are refused as leaving none.
- A top-up under a microgram is only left out if the other ingredients bring some of that material.
  Otherwise it's rounded like any portion, and refused if it comes to nothing.
- A `from` may be weaker than the solvent, and then it dilutes the mix. One that names the
  ingredient itself is the same as none.
- The batch uses whatever a `from` names, since the top-up is worked out from its figures. So that
  can be refused for its figures even if none is poured, though not for its products or its weights.
- A refusal for too much names a final that the other ingredients exceed before any top-up is added.
  If there's no such final, it says that no amounts reach the finals, and lists them.

### Products and orders
- A material's products have one ranking: the cheapest per pure gram first, and at an equal price
  the one that's earlier in the catalog. Prices are compared exactly, by a bottle's whole
  micrograms.
- A material's strictest portions are served first. Each uses the marked stock on the shelf that's
  pure enough, by that ranking. Then it uses whatever else is pure enough on the shelf or left in
  bottles that are already on the order, by the ranking again. So one portion may be weighed from
  several products.
- For a material's first order, a shortfall is ordered from the product whose whole bottles cost
  least for all that's still needed at that purity, and the ranking settles a tie.
- Spare bottles are then taken out one at a time until none is left: the highest price first, and at
  equal prices the product that's later in the catalog. A bottle is spare if the shelf and the rest
  of the order can still supply every weighing at its required purity, by the next rule.
- A material that loses a bottle is weighed and charged again, from what remains. Its strictest
  portions go first, and otherwise they follow the sheets. Each takes what's pure enough from the
  marked stock, then from the rest of the shelf, and only then from the new bottles. Within each of
  those it follows the ranking.
- If a portion can't be weighed by that rule even from the whole order, as rounding can cause when
  bottles are just emptied, then all that require its purity or more keep their first weighings and
  their bottles. The other portions are weighed again from the cruder products alone, so that those
  can still lose their spare bottles.
- A material that gets a cheaper order than the first is weighed from it as if it had lost a bottle.
  An order only counts if that supplies every weighing, and if each product's shelf and bottles
  together fit in 64 bits of micrograms. If none is cheaper, the first order's weighings stand.
- Each product's charge, and the dry box's, is rounded once to the cent, with half a cent going up.

### Refusals
- A product that's sold or stocked by volume needs its material's density if it's pure enough for
  the batch, even if another product would have been chosen.
- A recipe or a premix that the batch doesn't use isn't converted, so it can't be refused for its
  ingredients.
- These are also refused: a repeated name or SKU, a name that isn't defined, a test without a fee, a
  recipe that's made from itself, and a job, a portion or a bottle that comes to nothing at the
  microgram. Names are compared exactly, and only the first problem is reported.
