import ./places { Strangers }

const atlas = """
  Country, ID,Name
  FR,par,Paris
  US,prx,"Paris, Texas"
  US,prx,PARIS
  US,prx,paris
  IT,rom,Rome
  """

test "a place may have several names, and a name several places" {
  directory = parse(atlas)
  expect directory.by_id["prx"].value
    == Place { id: "prx", title: "Paris, Texas", names: [["paris", "texas"], ["paris"]] }
  expect directory.by_name.get(words.split("paris")).map(place => place.id) == ["par", "prx"]
  expect directory.names.values().map(spelling => spelling.line) == [2, 3, 6]
}

test "only places with no name in common are strangers" {
  by_id = parse(atlas).by_id
  expect Strangers.of(by_id["par"], by_id["rom"]) is not none
  expect Strangers.of(by_id["par"], by_id["prx"]) is none
  expect Strangers.of(by_id["rom"], by_id["rom"]) is none
}

test "a mistake is refused with its line" {
  expect parse("") fails BadLine { line: 1, message: "the header has no column called id" }
  expect parse("id,title") fails BadLine {
    line: 1,
    message: "the header has no column called name",
  }

  expect parse("id,name\n ,Rome") fails BadLine { line: 2, message: "the id is empty" }
  expect parse("id,name\n\nrom,--") fails BadLine { line: 3, message: `there are no words in "--"` }
  expect parse("id,name\nprx,Paris, Texas") fails BadLine { line: 2, .. }
  expect parse("id,name\nprx") fails BadLine { line: 2, .. }
}

test "the first of two mistakes is the one that's named" {
  expect parse("id,name\nrom,--\n,Oslo") fails BadLine { line: 2, .. }
}
