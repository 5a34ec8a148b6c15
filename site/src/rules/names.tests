fn key(text: Str) -> Text { (Name.of(text) else panic("the name is blank")).key }

test "other spellings of a name have the same key" {
  expect key("Inés Okafor") == key("  INES \u{a0} okafor ")
  expect key("The Paper Boats") == key("Paper Boats")
  expect key("Salt & Static") == key("salt and static")
  expect key("Don’t Wait") == key("Don't Wait")
}

test "different names have different keys" {
  expect key("Theo") != key("o")
  expect key("Mara Voss") != key("Mara Vos")
}

test "a name keeps its spelling, and can't be blank" {
  expect Name.of(" The  Paper Boats")?.written == "The Paper Boats"
  expect Name.of(" \t\u{a0}") is none
}

fn all_chars(kind: fn(Char) -> Bool) -> List<Char> {
  List.filled_by(0x110000, code => Char.of(code)).filter_map(c => c).filter(kind)
}

test "any of Unicode's spaces parts the words of a name as a plain one does" {
  for space in all_chars(c => c.is_space()) {
    name = "{space}The{space}Salt{space}{space}&{space}Static{space}"
    expect Name.of(name)?.written == "The Salt & Static"
  }
}

test "no invisible character changes a name's key, wherever it is" {
  name = "The Salt & Static"
  for hidden in all_chars(c => unicode.is_default_ignorable(c)) {
    for at in 0..=name.size { expect key("{name[..at]}{hidden}{name[at..]}") == key(name) }
    expect key("{hidden} The {hidden} Salt & Static {hidden}") == key(name)
  }
}

test "any mark that's typed for an apostrophe will do" {
  expect key("Don{each("’", "‘", "ʼ", "´", "`")}t Wait") == key("Don't Wait")
}

test "a name is the same once it's been saved, or entered again" (text: Text) {
  name = Name.of(text) else return
  expect Name.read(name.written) == name and Name.of(name.written) == name
}
