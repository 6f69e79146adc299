// What a host writes down about a glaze. A form shows the message that follows each `where`.

pub type Name = Text
  where not it.is_blank() and it.char_count() <= 80, "Enter a name of up to 80 characters."

pub type Ingredients = Text
  where not it.is_blank() and it.char_count() <= 2_000,
    "List the ingredients, in up to 2,000 characters."

pub type Notes = Text where it.char_count() <= 1_000, "Keep the notes to 1,000 characters."

// This only chooses the colors that a recipe's crystals are drawn in.
pub table Colorant | label: Str {
  cobalt           | "Cobalt blue"
  copper           | "Copper green"
  nickel           | "Nickel blue on amber"
  iron             | "Iron gold"
  manganese        | "Manganese plum"
  plain            | "White"
}

pub data RecipeDetails {
  name: Name,
  ingredients: Ingredients,
  colorant: Colorant = :cobalt,
  notes: Notes = "",
}
