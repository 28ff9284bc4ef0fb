// Generates whole plans from a small world, so that recipes often share materials, stock solutions
// and bottles.
import ./costing { Job, Plan }
import ./fees { DryBox }
import ./losses { TransferLoss }
import ./mass { Substance }
import ./recipes { Blend, Recipe, Solute, Solvent }
import ./samples { amount, solute }
import ./supplies { Product }
import ./units { Amount, Count, Measure, Money, Number, Purity, SignedMoney }

pub table Chemical | density: Number | molar_mass: Number {
  salt             | 1.5             | 151.905
  heavy            | 1.32            | 88.06
  light            | 0.867           | 90.12
}

pub table Grade | purity: Purity {
  crude         | 90
  good          | 99
  battery       | 99.99
}

pub table Dose | text: Str {
  molar        | "1.2 M"
  molal        | "0.8 mol/kg"
  by_mass      | "2 wt%"
  by_volume    | "5 vol%"
}

pub table Quantity | text: Str {
  vial             | "5 g"
  flask            | "40 mL"
  jar              | "0.25 kg"
  ampoule          | "0.1 mol"
}

pub table Assay | fee: Money {
  water         | 18
  impedance     | 12.55
  color         | 0
}

// A mix has no molar mass, so it's never measured in moles here.
pub type StockDose = Dose where it is :by_mass | :by_volume
pub type JobSize = Quantity where it is not :ampoule

pub type Few = Int where 1 <= it <= 9
pub type Magnitude = Int where 0 <= it <= 12

pub data Offer {
  chemical: Chemical,
  grade: Grade,
  bottle: Quantity,
  price: u8,
  on_hand: Quantity?,
  is_marked: Bool = false,
}

// An ingredient's grade is its own required purity.
pub data Design {
  grade: Grade,
  salt: (Chemical, Dose, Grade?),
  additive: (Chemical, Dose, Grade?)?,
  solvents: [(Chemical, Few, Grade?); 2],
  blend_by: Measure,
  magnitude: Magnitude,                  // Parts are counted in this power of ten.
  stocks: [(Few, Grade?)?; 2],           // parts of the two recipes before this one
  stock_salt: (u8, StockDose, Grade?)?,  // The number picks an earlier recipe.
  stock_additive: (u8, StockDose, Grade?)?,
  minutes: u8,
}

pub data World {
  designs: [Design; 4],
  offers: List<Offer>,
  fallback: Grade,  // Every chemical is sold at this grade, so that most batches can be costed.
  jobs: [(u8, JobSize, Map<Assay, u8>); 3],
  loss_percent: Few?,
  has_residue: Bool,
  dry_box: (u16, u8)?,  // cents for an hour, and minutes of setup
}

fn Design.recipe(self, number: Int, has_dry_box: Bool) -> Recipe {
  unit = Int(10).pow(@magnitude)
  var solvents: Blend = @solvents.map(((chemical, parts, grade)) => {
    Solvent { name: chemical.name, parts: Number(parts * unit), min_purity: grade?.purity }
  })

  for back, stock in @stocks {
    if stock is some((parts, grade)) and back < number and @blend_by is not :moles {
      name = "R{number - 1 - back}"
      solvents.push(Solvent { name, parts: Number(parts * unit), min_purity: grade?.purity })
    }
  }

  Recipe {
    name: "R{number}",
    min_purity: @grade.purity,
    density: 1.25,
    salts: dosed(@salt) + dosed_stock(@stock_salt, number),
    additives: dosed(@additive) + dosed_stock(@stock_additive, number),
    solvents,
    blend_by: @blend_by,
    dry_box_minutes: if has_dry_box { @minutes } else { 0 },
  }
}

fn dosed(choice: (Chemical, Dose, Grade?)?) -> List<Solute> {
  (chemical, dose, grade) = choice else return []
  [Solute { ..solute(chemical.name, dose.text), min_purity: grade?.purity }]
}

fn dosed_stock(choice: (u8, StockDose, Grade?)?, earlier_recipes: Int) -> List<Solute> {
  (number, dose, grade) = choice else return []
  if earlier_recipes == 0 { return [] }
  [Solute { ..solute("R{Int(number) % earlier_recipes}", dose.text), min_purity: grade?.purity }]
}

pub fn World.plan(self) -> Plan {
  offers = @offers + Chemical.all.map(chemical => {
    Offer { chemical, grade: @fallback, bottle: :vial, price: 50, on_hand: none }
  })

  Plan {
    project: "model",
    materials: Chemical.all.map(each => {
      Substance { name: each.name, density: each.density, molar_mass: each.molar_mass }
    }),
    catalog: List.filled_by(offers.size, at => Product {
      sku: "P{at}",
      material: offers[at].chemical.name,
      purity: offers[at].grade.purity,
      bottle: amount(offers[at].bottle.text),
      price: SignedMoney(offers[at].price),
      on_hand: amount(offers[at].on_hand?.text else "0 g"),
      use_first: offers[at].is_marked,
    }),
    recipes: List.filled_by(4, number => @designs[number].recipe(number, @dry_box is not none)),
    batch: @jobs.map(((number, size, tests)) => Job {
      recipe: "R{number % 4}",
      amount: amount(size.text),
      tests: Map.of_pairs(tests.map((assay, samples) => (assay.name, Count(samples)))),
    }),
    transfer_loss: TransferLoss {
      percent: Number(@loss_percent else 0),
      residue_grams: if @has_residue { 0.3 } else { 0 },
    },
    dry_box: @dry_box.map(((cents, setup_minutes)) => {
      DryBox { hourly_rate: SignedMoney.units(cents), setup_minutes }
    }),
    test_fees: Map.of(Assay.all, assay => (assay.name, assay.fee)),
  }
}

pub fn density(name: Str) -> F64 { F64(Chemical.from_name(name)?.density else 1.25) }

pub fn molar_mass(name: Str) -> F64 {
  F64(Chemical.from_name(name)?.molar_mass else panic("only a chemical is measured in moles"))
}

pub fn in_grams(size: Amount, name: Str) -> F64 {
  F64(size.value) * match size.unit {
    :gram => 1.0
    :kilogram => 1000.0
    :milliliter => density(name)
    :mole => molar_mass(name)
    else => panic("no Quantity has that unit")
  }
}

pub fn product_in(plan: Plan, sku: Str) -> Product {
  plan.catalog.first_where(product => product.sku == sku) else panic("not in the catalog")
}
