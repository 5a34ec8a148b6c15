fn key(text: Str) -> Text { (Name.of(text) else panic("the name is blank")).key }

test "other spellings of a name have the same key" {
  expect key("Inés Okafor") == key("  INES \u{a0} okafor ")
  expect key("The Paper Boats") == key("Paper Boats")
  expect key("Salt & Static") == key("salt and static")
  expect key("Don’t Wait") == key("Don't Wait")
}

test "different names have different keys" {
  expect key("Theo") != key("o")
  expect key("Mara Voss") != key("Mara Vos")
}

test "a name keeps its spelling, and can't be blank" {
  expect Name.of(" The  Paper Boats")?.written == "The Paper Boats"
  expect Name.of(" \t\u{a0}") is none
}
