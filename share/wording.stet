// Words that both the server and the page use.

const most_listed = 8

// Lists names in a sentence, and cuts a very long list short.
pub fn listing(names: [Text]) -> Text {
  if names.size <= most_listed { return names.join(", ") }
  "{names[..most_listed].join(", ")} and {names.size - most_listed} more"
}

expect listing(List.filled_by(8, i => "{i}")) == "0, 1, 2, 3, 4, 5, 6, 7"
expect listing(List.filled_by(10, i => "{i}")) == "0, 1, 2, 3, 4, 5, 6, 7 and 2 more"

pub fn possessive(name: Str) -> Text {
  if name.ends_with("s") { "{name}’" } else { "{name}’s" }
}

expect possessive("Acme") == "Acme’s" and possessive("Ortega & Sons") == "Ortega & Sons’"

// An item's name, for wherever its trade isn't shown with it.
pub fn item_label(name: Str, trade: Str, has_namesake: Bool) -> Text {
  if has_namesake { "{name} ({trade})" } else { name }
}
