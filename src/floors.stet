// Holds a final's material to its own purity, wherever its mix gets it.
import ./mass { Substance }
import ./recipes { Portion, Recipe }
import ./units { Purity }

// The purities that finals require of single materials in one mix, by material.
pub type Floors = Map<Text, Purity>

// Adds a recipe's own floors to those that its uses pass on to it.
pub fn with_finals(take floors: Floors, recipe: Recipe) -> Floors {
  for solute in recipe.finals() {
    if solute.min_purity is some(own) { raise(edit floors, solute.name, own) }
  }

  floors
}

// Raises each portion to the floor of its material, or of any that it lists as a premix.
pub fn held_to(
  floors: Floors,
  take portions: List<Portion>,
  substances: Map<Text, Substance>,
) -> List<Portion> {
  for edit portion in portions {
    portion.min_purity = at_floor(floors, portion.name, portion.min_purity)
    for content in substances[portion.name].contains {
      portion.min_purity = at_floor(floors, content.name, portion.min_purity)
    }
  }

  portions
}

// Passes a mix's floors on to the stock solutions that it pours. `passed` is by recipe.
pub fn pass_on(
  edit passed: Map<Text, Floors>,
  floors: Floors,
  portions: [Portion],
  recipes: Map<Text, Recipe>,
) {
  for portion in portions {
    if not recipes.has(portion.name) { continue }
    for material, purity in floors {
      raise(edit passed.get_or_insert(portion.name, Floors()), material, purity)
    }
  }
}

fn at_floor(floors: Floors, material: Str, purity: Purity) -> Purity {
  max(purity, floors.get(material) else purity)
}

fn raise(edit floors: Floors, material: Str, purity: Purity) {
  floors[material] = at_floor(floors, material, purity)
}
