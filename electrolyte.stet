// Turns a battery lab's recipes into weighed ingredients, project charges and an order of bottles.
// This is what other projects import. README.md describes a plan.
pub module

import ./src/catalog
import ./src/costing
import ./src/draws
import ./src/fees
import ./src/losses
import ./src/makeups
import ./src/mass
import ./src/mixes
import ./src/pours
import ./src/recipes
import ./src/refusal
import ./src/supplies
import ./src/units

// Costs a batch, or says why it can't be costed.
pub fn cost_batch(plan: Plan) -> Costing fails Refusal { costing.cost_batch(plan) }

pub type Refusal = refusal.Refusal

// A plan and its parts.
pub type Plan = costing.Plan
pub type Job = costing.Job
pub type Substance = mass.Substance
pub type Content = mass.Content
pub type Product = supplies.Product
pub type Recipe = recipes.Recipe
pub type Solute = recipes.Solute
pub type Solvent = recipes.Solvent
pub type Blend = recipes.Blend
pub type TransferLoss = losses.TransferLoss
pub type DryBox = fees.DryBox

// A costing and its parts.
pub type Costing = costing.Costing
pub type Mix = mixes.Mix
pub type Demand = mixes.Demand
pub type Portion = recipes.Portion
pub type Constituent = makeups.Constituent
pub type Weighing = catalog.Weighing
pub type Draw = draws.Draw
pub type Pour = pours.Pour
pub type Usage = supplies.Usage
pub type DryBoxCharge = fees.DryBoxCharge
pub type TestCharge = fees.TestCharge

// The numbers and units that both are written in.
pub type Amount = units.Amount
pub type Unit = units.Unit
pub type Measure = units.Measure
pub type Concentration = units.Concentration
pub type Scale = units.Scale
pub type Count = units.Count
pub type Grams = units.Grams
pub type SignedGrams = units.SignedGrams
pub type Money = units.Money
pub type SignedMoney = units.SignedMoney
pub type Figure = makeups.Figure
pub type Number = units.Number
pub type NonNegative = units.NonNegative
pub type Positive = units.Positive
pub type Purity = units.Purity
pub type Density = units.Density
pub type MolarMass = units.MolarMass
pub type LossPercent = losses.LossPercent
