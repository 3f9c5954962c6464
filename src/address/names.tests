expect name_of("Dr. Zoë  O'Neil") == Name { full: "oneil zoe", family: "oneil" }
expect name_of("RAO, Asha").full == name_of("Asha Rao").full
expect name_of("Asha Rao #") == name_of("Asha Rao")
expect name_of("?!") == Name { full: "", family: "" }

test "a recipient has a name just when it has a word that isn't a title" {
  title = each("", "?", "MISS", "Mr. & Mrs.", "Ｄｒ", "Shri #", "## Jr.", "😀", "\u{3000}\u{200b}")
  expect not has_name(title)
  expect has_name("{title} {each("X", "李", "राव", "Missy", "7")}")
}
