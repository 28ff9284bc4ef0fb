// What a batch is charged for the dry box and for testing.
import json { Json }
import ./money { money, pro_rata }
import ./refusal { Refusal }
import ./units { Count, Money }

// Setup is the time that a batch takes once, such as for cycling the antechamber.
pub data DryBox { hourly_rate: Money, setup_minutes: Count = 0 }

pub DryBox is Json

pub data DryBoxCharge { minutes: Count, cost: Money }

// The charge is for the setup and the mixing, at the hourly rate, to the nearest cent. With no
// mixing there's no setup either.
internal spec fn DryBoxCharge.is_for(self, dry_box: DryBox?, mixing_minutes: Int) -> Bool {
  if mixing_minutes == 0 { return @minutes == 0 and @cost == 0 }
  rates = dry_box else return false
  @minutes == rates.setup_minutes + mixing_minutes
    and -60 < 2 * (@cost.units * 60 - rates.hourly_rate.units * @minutes) <= 60
}

// Charges by the minute, for the setup and for each mix, if any mix takes time in the dry box.
pub fn charge_dry_box(dry_box: DryBox?, mixing_minutes: [Count]) -> DryBoxCharge {
  claim if succeeds { result.is_for(dry_box, mixing_minutes.sum()) }
  claim if fails { fails Refusal.no_dry_box_rate or fails Refusal.too_large(_) }

  // A dry box that isn't used can't have the batch refused.
  claim if mixing_minutes.all(minutes => minutes == 0) { succeeds }

  // Time is never given away for lack of a rate.
  claim if dry_box is none { succeeds == mixing_minutes.all(minutes => minutes == 0) }

  if mixing_minutes.all(minutes => minutes == 0) { return DryBoxCharge { minutes: 0, cost: 0 } }

  rates = dry_box else fail Refusal.no_dry_box_rate
  var minutes = rates.setup_minutes
  for more in mixing_minutes {
    minutes = minutes.checked_add(more) else fail Refusal.too_large("the dry box")
  }

  DryBoxCharge { minutes, cost: pro_rata(rates.hourly_rate, minutes, 60, "the dry box") }
}

pub data TestCharge { recipe: Text, test: Text, samples: Count, cost: Money }

internal spec fn TestCharge.is_at(self, fees: Map<Text, Money>) -> Bool {
  fees.get(@test) is some(fee) and @cost.units == fee.units * @samples
}

// `fees` has each test's fee for one sample.
pub fn charge_test(fees: Map<Text, Money>, recipe: Str, name: Str, samples: Count) -> TestCharge {
  claim if succeeds {
    result.is_at(fees)
      and result.recipe == recipe
      and result.test == name
      and result.samples == samples
  }

  fee = fees.get(name) else fail Refusal.unknown_test(name)
  TestCharge { recipe, test: name, samples, cost: money(i128(fee.units) * samples, name) }
}
