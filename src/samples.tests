// Values and helpers that several modules' tests share.
import json
import ./costing { Job, Plan, cost_batch }
import ./mass { Content, Substance }
import ./recipes { Recipe, Solute, Solvent }
import ./supplies { Product }
import ./units { Amount, Concentration, Grams, Money, Positive, Purity }

pub fn amount(text: Str) -> Amount { Amount.read(text) else panic("not an amount") }

pub fn solute(name: Str, concentration: Str) -> Solute {
  Solute {
    name,
    concentration: Concentration.read(concentration) else panic("not a concentration"),
  }
}

pub fn final(name: Str, concentration: Str, take from: Text? = none) -> Solute {
  Solute { ..solute(name, concentration), final: true, from }
}

pub fn product(
  sku: Str,
  purity: Purity,
  bottle: Str,
  price: Money,
  on_hand: Str = "0 g",
  material: Str = "EC",
) -> Product {
  Product { sku, material, purity, bottle: amount(bottle), price, on_hand: amount(on_hand) }
}

pub fn marked(unmarked: Product) -> Product { Product { ..unmarked, use_first: true } }

pub const lipf6 = Substance { name: "LiPF6", molar_mass: 151.905 }
pub const ec = Substance { name: "EC", density: 1.32, molar_mass: 88.06 }
pub const emc = Substance { name: "EMC", density: 1.006, molar_mass: 104.1 }
pub const vc = Substance { name: "VC", density: 1.355 }

pub fn premix(name: Str, contents: [(Str, Str)]) -> Substance {
  contains = contents.map(((material, text)) => {
    Content { name: material, concentration: solute(material, text).concentration }
  })

  Substance { name, density: 1.28, contains }
}

// 1 M LiPF6 in EC:EMC at 3:7 by mass.
pub fn lp57() -> Recipe {
  Recipe {
    name: "LP57",
    min_purity: 99,
    density: 1.2,
    salts: [solute("LiPF6", "1 M")],
    solvents: [Solvent { name: "EC", parts: 3 }, Solvent { name: "EMC", parts: 7 }],
    blend_by: :mass,
  }
}

// A recipe with one solvent, and nothing else.
pub fn made_from(name: Str, solvent: Str) -> Recipe {
  Recipe { name, min_purity: 99, solvents: [Solvent { name: solvent, parts: 1 }], blend_by: :mass }
}

// Stocks A0 and B0 are EC, and A0 has this much VC. At each depth, A and B each take `own_parts` of
// themselves to one of the other, so that their VC gets ever closer to half of that from either
// side.
pub fn converging(depth: Int, vc_at_first: Str = "2 wt%", own_parts: Positive = 2) -> List<Recipe> {
  var recipes: List<Recipe> = [
    Recipe { ..made_from("A0", "EC"), additives: [solute("VC", vc_at_first)] },
    made_from("B0", "EC"),
  ]

  for at in 1..=depth {
    (a, b) = ("A{at - 1}", "B{at - 1}")
    for (name, most, least) in [("A{at}", a, b), ("B{at}", b, a)] {
      solvents = [Solvent { name: most, parts: own_parts }, Solvent { name: least, parts: 1 }]
      recipes.push(Recipe { ..made_from(name, most), solvents })
    }
  }

  recipes
}

// A plan with a mix of that material alone for each mass and purity.
pub fn solvent_plan(
  products: [Product],
  portions: [(Grams, Purity)],
  material: Substance = ec,
) -> Plan {
  var plan = Plan {
    project: material.name,
    materials: [material],
    catalog: products,
    recipes: [],
    batch: [],
  }

  for at, (mass, min_purity) in portions {
    plan.recipes.push(Recipe { ..made_from("R{at}", material.name), min_purity })
    plan.batch.push(Job { recipe: "R{at}", amount: amount("{mass} g") })
  }

  plan
}

// Returns the message that a plan is refused with.
pub fn refusal_text(plan: Plan) -> Text {
  _ = cost_batch(plan) catch refusal { return "{refusal}" }
  "none"
}

pub const example_plan: [u8] = embed "../examples/plan.json"

pub fn example() -> Plan { json.decode_strict<Plan>(example_plan) }
