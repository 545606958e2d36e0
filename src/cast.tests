const list = """
  # The family
  Adaeze Okafor (she): Ada, Dr. Okafor, the doctor,
  Ngozi (she): Mama, Mama Ada

  Patience: Mama
  """

fn names(cast: Cast, ids: [Id]) -> List<Text> { ids.map(id => cast.members[id].name) }

fn found_at(text: Str) -> List<Text> {
  cast = parse(list)
  names(cast, (cast.name_at(words.split(text)) else return []).owners)
}

test "reads names and pronouns" {
  expect parse(list).members == [
    Member { name: "Adaeze Okafor", pronoun: :she },
    Member { name: "Ngozi", pronoun: :she },
    Member { name: "Patience", pronoun: none },
  ]
}

test "finds a character by any of their names" {
  expect found_at(each("Ada said", "ADA", "Dr Okafor", "Dr. Okafor", "The doctor", "Adaeze Okafor"))
    == ["Adaeze Okafor"]
  expect found_at(each("Ada's bag", "Adamu", "Okafor", "patience is", "")) == []
}

test "the longest name wins, and a shared one has all its owners" {
  expect found_at("Mama Ada said") == ["Ngozi"]
  expect found_at("Mama said") == ["Ngozi", "Patience"]
}

test "a whole name is looked up in any case" {
  cast = parse(list + "\nAda")
  expect names(cast, cast.called("dr okafor")) == ["Adaeze Okafor"]
  expect names(cast, cast.called("ada")) == ["Ada"]
  expect cast.called("Ngozi Eze") == []
}

test "refuses a line that can't be meant" {
  line =
    each("ADA", "Unknown", "Narrator: I", ": Obi", "Obi (chief)", "Obi, Chief", "Obi: he", "Obi: ?")
  expect parse("Ada\n{line}") fails Mistake { line: 2, .. }
}

expect parse("# nobody\n") fails Mistake { line: 1, .. }

expect parse("Emeka (he)\nAda (she): Adaeze / Nne") fails Mistake { line: 2, .. }

test "two names are refused wherever a semicolon, a slash or a bar parts them" {
  two = "Adaeze{each("", " ")}{each(";", "/", "|")}{each("", " ")}Nne"
  line = each("{two}", "{two} (she)", "Ada: {two}", "Ada (she): Dr. Okafor, {two}, Mama")
  expect parse("# he/him | she/her\n{line}") fails Mistake { line: 2, .. }
}
