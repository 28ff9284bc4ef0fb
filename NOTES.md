# Notes

## Open questions
- Does a recipe's concentration count what a stock solution brings with it? It's taken not to: a
  recipe lists what is poured in, so 2 wt% of an additive in a 1 M stock leaves a little under 1 M.
- Does allowing for purity take the place of some solvent? It's taken not to: each ingredient is
  weighed up until its pure part meets the recipe, so a mix is heavier by its impurities.

## Rules that must always hold
1. An ingredient that's less pure than my recipe requires is never weighed out or priced, even
   inside a stock solution.
2. My order is whole bottles. With what's on the shelf it covers the batch, and with one bottle
   fewer it wouldn't.
3. If a conversion needs a density or a molar mass that I didn't give, nothing is guessed. The batch
   is refused, and I'm told which ingredient lacks it.
4. No mass appears or vanishes: a mix's ingredients add up to the mix.
5. After the transfer losses, I still have as much as I asked for.
6. My project pays for what it uses and not for whole bottles, and its charge is the sum of its
   materials, dry-box time and tests.
