// Allows for the liquid that's lost whenever some is moved out of the vessel that it was mixed in.
import json { Json }
import ./mass { grams }
import ./units { Grams, Number, hundred_percent }

pub type LossPercent = Number where 0 <= it < 100, "must be at least 0 and below 100"

// Each transfer loses a percentage of what's drawn, and then a fixed residue in the pipette.
pub data TransferLoss { percent: LossPercent = 0, residue_grams: Grams = 0 }

pub TransferLoss is Json

spec fn delivers(loss: TransferLoss, drawn: Int, wanted: Int) -> Bool {
  drawn * hundred_percent - drawn * loss.percent.units - loss.residue_grams.units * hundred_percent
    >= wanted * hundred_percent
}

// The fewest micrograms to draw in one transfer, so that `wanted` micrograms arrive.
internal spec fn TransferLoss.least_draw(self, wanted: Int) -> Int {
  opaque

  claim delivers(self, result, wanted) and not delivers(self, result - 1, wanted)

  ((wanted + @residue_grams.units) * hundred_percent).ceil_div(hundred_percent - @percent.units)
}

// Returns the least mass of the mix `name` to draw so that `wanted` arrives.
internal fn TransferLoss.mass_to_draw(self, wanted: Grams, name: Str) -> Grams {
  claim if succeeds { delivers(self, result.units, wanted.units) }
  claim if succeeds { not delivers(self, result.units - 1, wanted.units) }
  claim if succeeds { result.units == @least_draw(wanted.units) }
  claim if succeeds { result >= wanted }
  claim succeeds == delivers(self, Int.max_value(), wanted.units)

  after_percentage = (i128(wanted.units) + @residue_grams.units) * hundred_percent
  kept = hundred_percent - @percent.units
  grams(after_percentage.div_round(kept, :ceiling) else never, name)
}
