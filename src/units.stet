// The numbers and units that a plan is written in. All are exact decimals.

// A mass is a whole number of micrograms.
pub type SignedGrams = Decimal(6)
pub type Grams = SignedGrams where it >= 0, "can't be negative"

pub type SignedMoney = Decimal(2)
pub type Money = SignedMoney where it >= 0, "can't be negative"

pub type Number = Decimal(6)
pub type NonNegative = Number where it >= 0, "can't be negative"
pub type Positive = Number where it > 0, "must be above 0"

pub type Count = Int where it >= 0, "can't be negative"

// A percentage by mass. One of 1 or less could be meant as a fraction, so it's ruled out.
pub type Purity = Number
  where 1 < it <= 100, "must be a percentage above 1 and at most 100, such as 99.9 for 99.9%"

// Nothing is denser than this in g/mL, or lighter in g/mol, so such a figure is in some other unit.
pub type Density = Positive
  where it <= 25, "must be in g/mL and at most 25, such as 1.2 for 1200 kg/m3"

pub type MolarMass = Number
  where it >= 1, "must be in g/mol and at least 1, such as 152 for 0.152 kg/mol"

// 1 and 100%, in a Number's units.
pub const one = 1_000_000
pub const hundred_percent = 100_000_000

pub type Measure = mass | volume | moles

// `millionths` is the unit's size in millionths of a gram, a milliliter or a mole.
pub table Unit | symbol: Str | measure: Measure | millionths: Int {
  milligram    | "mg"        | :mass            | 1_000
  gram         | "g"         | :mass            | 1_000_000
  kilogram     | "kg"        | :mass            | 1_000_000_000
  microliter   | "uL"        | :volume          | 1_000
  milliliter   | "mL"        | :volume          | 1_000_000
  liter        | "L"         | :volume          | 1_000_000_000
  millimole    | "mmol"      | :moles           | 1_000
  mole         | "mol"       | :moles           | 1_000_000
}

// An amount of something, written as "25 g" or "0.5 L".
pub data Amount { value: NonNegative, unit: Unit }

pub Amount is Shown, FromText {
  misfit = "must be a number followed by one of mg, g, kg, uL, mL, L, mmol and mol"

  fn text(self) -> Text { "{brief(@value)} {@unit.symbol}" }

  fn read(text: Str) -> Amount? {
    (value, symbol) = try number_and_symbol(text)
    unit = try Unit.all.first_where(each => each.symbol == usual_spelling(symbol))
    Amount { value: try NonNegative.of(value), unit }
  }
}

// A concentration is so many units of `solute` in `per` units of `basis`, where a unit is a gram, a
// milliliter or a mole. Molality's basis is the solvent blend, and the others' is the finished mix.
// There's no "m" for molality, since a slip of the shift key would make it molarity.
pub table Scale  | symbol: Str | solute: Measure | per: Int | basis: Measure {
  molar          | "M"         | :moles          | 1000     | :volume
  molal          | "mol/kg"    | :moles          | 1000     | :mass
  mass_percent   | "wt%"       | :mass           | 100      | :mass
  volume_percent | "vol%"      | :volume         | 100      | :volume
}

// How much of a salt or an additive a mix has, written as "1.2 M" or "2 wt%".
pub data Concentration { value: Positive, scale: Scale }

pub Concentration is Shown, FromText {
  misfit = "must be a number above 0 followed by one of M, mol/kg, wt% and vol%"

  fn text(self) -> Text { "{brief(@value)} {@scale.symbol}" }

  fn read(text: Str) -> Concentration? {
    (value, symbol) = try number_and_symbol(text)
    scale = try Scale.all.first_where(each => each.symbol == symbol)
    Concentration { value: try Positive.of(value), scale }
  }
}

// No symbol has a digit, so the number ends at the last one.
fn number_and_symbol(text: Str) -> (Number, Str)? {
  end = (try text.bytes.find_last_where(byte => byte.is_digit())) + 1
  (try Number.read(text[..end]), text[end..].trim())
}

table usual_spelling(symbol: Str) -> Str {
  "ul" or "µL" or "µl" or "μL" or "μl" => "uL"  // The micro sign and the Greek mu look alike.
  "ml"                                 => "mL"
  "l"                                  => "L"
  else                                 => symbol
}

// Writes a number without trailing zeros.
pub fn brief(number: Number) -> Text { number.text().without_trailing_zeros() }
