// The reasons that a batch can't be costed. Each names what the plan's author has to look at.
import ./units { Purity, brief }

pub type Refusal =
  | no_density(Text)
  | no_molar_mass(Text)
  | not_pure_enough(material: Text, required: Purity)
  | duplicate_name(Text)
  | duplicate_sku(Text)
  | unknown_material(sku: Text, material: Text)
  | unknown_recipe(Text)
  | unknown_test(Text)
  | no_dry_box_rate
  | contains_itself(Text)
  | unknown_ingredient(recipe: Text, ingredient: Text)
  | no_room_for_solvent(Text)
  | molal_content(premix: Text, content: Text)
  | not_plain_content(premix: Text, content: Text)
  | overfull_premix(Text)
  | molal_final(recipe: Text, ingredient: Text)
  | final_mixture(recipe: Text, ingredient: Text)
  | repeated_final(recipe: Text, ingredient: Text)
  | from_without_final(recipe: Text, ingredient: Text)
  | from_holds_none(recipe: Text, ingredient: Text)
  | from_holds_another(recipe: Text, ingredient: Text, other: Text)
  | too_much(recipe: Text, ingredient: Text)
  | unreachable_finals(recipe: Text, finals: List<Text>)
  | too_small(Text)  // A mass comes to less than a microgram.
  | too_large(Text)  // A mass or a cost doesn't fit in 64 bits.

pub Refusal is Shown {
  fn text(self) -> Text {
    match self {
      :no_density(name) => "{name} has no density, so its volume can't be converted to mass"
      :no_molar_mass(name) => "{name} has no molar mass, so its moles can't be converted to mass"
      :not_pure_enough(material, required) =>
        "the catalog has no {material} that is at least {brief(required)}% pure"
      :duplicate_name(name) => "more than one material or recipe is named {name}"
      :duplicate_sku(sku) => "more than one product has the SKU {sku}"
      :unknown_material(sku, material) => "product {sku} is of {material}, which isn't a material"
      :unknown_recipe(name) => "the batch calls for {name}, which isn't a recipe"
      :unknown_test(name) => "there's no fee for the test {name}"
      :no_dry_box_rate => "the batch takes time in the dry box, which has no hourly rate"
      :contains_itself(recipe) => "{recipe} is made from itself"
      :unknown_ingredient(recipe, ingredient) =>
        "{recipe} calls for {ingredient}, which isn't a material or a recipe"
      :no_room_for_solvent(recipe) =>
        "the salts and additives of {recipe} leave no room for solvent"
      :molal_content(premix, content) =>
        "the premix {premix} gives its {content} in mol/kg, and not in M, wt% or vol%"
      :not_plain_content(premix, content) =>
        "the premix {premix} contains {content}, which isn't a material without contents"
      :overfull_premix(premix) => "the contents of the premix {premix} exceed its mass"
      :molal_final(recipe, ingredient) =>
        "{recipe} gives its final {ingredient} in mol/kg, and not in M, wt% or vol%"
      :final_mixture(recipe, ingredient) =>
        "{recipe} has {ingredient} as a final, which is a stock solution or a premix"
      :repeated_final(recipe, ingredient) => "{recipe} has {ingredient} as a final more than once"
      :from_without_final(recipe, ingredient) =>
        "{recipe} says what its {ingredient} is from, but doesn't make it final"
      :from_holds_none(recipe, ingredient) =>
        "{recipe} takes its {ingredient} from something that holds none"
      :from_holds_another(recipe, ingredient, other) =>
        "{recipe} takes its {ingredient} from something that also holds its final {other}"
      :too_much(recipe, ingredient) =>
        "the other ingredients of {recipe} already bring too much {ingredient}"
      :unreachable_finals(recipe, finals) =>
        "no one set of amounts gives {recipe} its final {finals.join(" and ")} and leaves solvent"
      :too_small(name) => "an amount of {name} comes to less than a microgram"
      :too_large(name) => "the numbers for {name} are too large to work with"
    }
  }
}
