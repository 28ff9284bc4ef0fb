// Why an order has no spare bottle, and no marked stock is wasted, if that's so of each material.
// None of this is built.
part of catalog

spec fn are_bottles_needed(
  usages: [Usage],
  name: Str,
  portions: [Portion],
  products: [Product],
  materials: [Substance],
) -> Bool {
  every usage in usages {
    every material in materials {
      if material.name == name and usage.bottles_to_order > 0 {
        is_bottle_needed(usage, products, material, usages, portions)
      }
    }
  }
}

spec fn portions_at(needs: [Need], positions: [Int]) -> [Portion] {
  positions.map(at => needs.get(at)?.portion else Portion { name: "", mass: 0, min_purity: 100 })
}

spec fn positions_of(needs: [Need], count: Int, material: Str) -> [Int] {
  range_list(0, count).filter(at => needs.get(at)?.portion.name == material)
}

proof fn positions_give_portions(needs: [Need], count: Int, material: Str) {
  require 0 <= count <= needs.size
  decreases count
  claim portions_at(needs, positions_of(needs, count, material))
    == portions_of(needs[..count], material)

  if count > 0 {
    positions_give_portions(needs, count - 1, material)
    prove range_list(0, count) == range_list(0, count - 1) + [count - 1]
    prove needs[..count] == needs[..count - 1] + [needs[count - 1]]
  }
}

proof fn turns_give_portions(needs: [Need], material: Str, in_turn: [Int]) {
  require is_permutation(in_turn, positions_of(needs, needs.size, material))
  claim is_permutation(portions_at(needs, in_turn), portions_of(needs, material))

  positions_give_portions(needs, needs.size, material)
}

proof fn shelf_is_listed(
  supplies: [Supply],
  products: [Product],
  material: Substance,
  lowest: Purity,
  min_purity: Purity,
) {
  require supplies.map(supply => supply.product)
    == products
      .filter(product => product.material == material.name)
      .filter(product => product.purity >= lowest)
  require every supply in supplies { supply.is_of(material) }, min_purity >= lowest
  claim pure_shelf(supplies, min_purity) == pure_on_shelf(products, material, min_purity)

  prove pure_shelf(supplies, min_purity) == supplies
    .map(supply => supply.product)
    .sum(
      product => pure_within(micrograms_in(product.on_hand, material), product.purity, min_purity)
    )
}

proof fn another_material_has_no_spare(
  usages: [Usage],
  more: [Usage],
  needs: [Need],
  name: Str,
  portions: [Portion],
  products: [Product],
  materials: [Substance],
) {
  require has_no_spare_bottle(usages, needs, products, materials)
  require every usage in usages { usage.material != name },
    every usage in more { usage.material == name }
  require is_permutation(portions, portions_of(needs, name))
  require are_bottles_needed(more, name, portions, products, materials)
  claim has_no_spare_bottle(usages + more, needs, products, materials)

  prove are_bottles_needed(more, name, portions_of(needs, name), products, materials)
  prove every material in materials {
    (usages + more).filter(each => each.material == material.name)
      == if material.name == name {
        more
      } else {
        usages.filter(each => each.material == material.name)
      }
  }
}

proof fn more_usages_waste_nothing(
  weighing: Weighing,
  usages: [Usage],
  more: [Usage],
  products: [Product],
  materials: [Substance],
) {
  claim if uses_marked_first(weighing, usages, products, materials)
      or uses_marked_first(weighing, more, products, materials) {
    uses_marked_first(weighing, usages + more, products, materials)
  }
}
