// Holds a final's material to its own purity, wherever its mix gets it.
import ./mass { Substance }
import ./recipes { Portion, Recipe }
import ./units { Purity }

// The purities that finals require of single materials, by mix and then by material.
pub type Floors { by_mix: Map<Text, Map<Text, Purity>> }

pub fn Floors.new() -> Floors { Floors { by_mix: Map() } }

// This is 0 if nothing is required.
pub spec fn Floors.at(self, mix: Str, material: Str) -> Int {
  if @by_mix.get(mix) is some(own) and own.get(material) is some(floor) { floor.units } else { 0 }
}

pub spec fn Floors.cover_finals(self, recipe: Recipe) -> Bool {
  every solute in recipe.salts + recipe.additives {
    if solute.final and solute.min_purity is some(own) {
      @at(recipe.name, solute.name) >= own.units
    }
  }
}

// The portion meets the floor of its own material, and if it's a premix, of each that it lists.
pub spec fn Floors.are_met(
  self,
  mix: Str,
  portion: Portion,
  substances: Map<Text, Substance>,
) -> Bool {
  portion.min_purity.units >= @at(mix, portion.name)
    and if substances.get(portion.name) is some(premix) {
      every content in premix.contains { portion.min_purity.units >= @at(mix, content.name) }
    }
}

pub spec fn Floors.are_passed_on(self, mix: Str, stock: Str) -> Bool {
  every material: Text { @at(stock, material) >= @at(mix, material) }
}

// No floor is lower than it was.
pub spec fn Floors.keep(self, before: Floors) -> Bool {
  every mix: Text {
    every material: Text { @at(mix, material) >= before.at(mix, material) }
  }
}

pub spec fn Floors.agree_on(self, before: Floors, mix: Str) -> Bool {
  every material: Text { @at(mix, material) == before.at(mix, material) }
}

// Adds a recipe's own floors to those that its uses have passed on.
pub fn Floors.add_finals(edit self, recipe: Recipe) {
  claim @cover_finals(recipe) and @keep(old self)
  claim every mix: Text { mix == recipe.name or @agree_on(old self, mix) }

  solutes = recipe.salts + recipe.additives
  for done, solute in solutes {
    invariant every each in solutes[..done] {
      if each.final and each.min_purity is some(own) { @at(recipe.name, each.name) >= own.units }
    }

    if solute.final and solute.min_purity is some(own) { @raise(recipe.name, solute.name, own) }
  }
}

// Raises the purity of one of a mix's portions to meet its floors.
pub fn Floors.applied_to(
  self,
  mix: Str,
  portion: Portion,
  substances: Map<Text, Substance>,
) -> Portion {
  claim result.name == portion.name and result.mass == portion.mass
  claim result.min_purity >= portion.min_purity and @are_met(mix, result, substances)

  own = @by_mix.get(mix) else return portion
  var min_purity = max(portion.min_purity, own.get(portion.name) else portion.min_purity)
  contents = substances[portion.name].contains
  for done, content in contents {
    invariant min_purity >= portion.min_purity and min_purity.units >= @at(mix, portion.name)
    invariant every each in contents[..done] { min_purity.units >= @at(mix, each.name) }

    if own.get(content.name) is some(floor) { min_purity = max(min_purity, floor) }
  }

  Portion { ..portion, min_purity }
}

// Passes a mix's floors on to a stock solution that it pours.
pub fn Floors.pass_on(edit self, mix: Str, stock: Str) {
  claim @keep(old self) and every name: Text { name == stock or @agree_on(old self, name) }
  claim every material: Text { @at(stock, material) >= (old self).at(mix, material) }

  own = copy @by_mix.get(mix) else return
  for material, floor in own {
    invariant @keep(old self) and every name: Text { name == stock or @agree_on(old self, name) }
    invariant every each, purity in own { _rest.has(each) or @at(stock, each) >= purity.units }

    @raise(stock, material, floor)
  }
}

fn Floors.raise(edit self, mix: Str, material: Str, purity: Purity) {
  claim every name: Text {
    every each: Text {
      before = (old self).at(name, each)
      @at(name, each)
        == if name == mix and each == material { max(before, purity.units) } else { before }
    }
  }

  edit floor = @by_mix.get_or_insert(mix, Map()).get_or_insert(material, purity)
  floor = max(floor, purity)
}
