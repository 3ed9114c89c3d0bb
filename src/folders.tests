fn named(names: [Text]) -> Map<Text, File> {
  Map.of(names, name => (name, File { name, address: 0, blocks: 1 }))
}

test "a folder has the names that begin with it, at any depth" {
  by_name = named(["a/1/z", "a/10/y", "b/a/1/x", "a/1", "a/1/raw/w", "A/1/v"])
  found = index(["a/1/", "a/", "1/", "a/1/"], by_name)
  expect found.size == 3
  expect found.get("a/1/") == [0, 4] and found.get("a/") == [0, 1, 3, 4] and found.get("1/") == []
}

// Names made of these share their beginnings, and may begin or end with a slash or have two
// together.
table Symbol | text: Str {
  slash      | "/"
  letter     | "a"
  accent     | "é"
}

fn spelled(symbols: [Symbol]) -> Text { symbols.first_items(4).map(symbol => symbol.text).join("") }

test "the index agrees with a search of every name" (
  drawn_names: List<List<Symbol>>,
  drawn_folders: List<List<Symbol>>,
) {
  by_name = named(drawn_names.map(symbols => spelled(symbols)))
  folders = drawn_folders.map(symbols => "{spelled(symbols)}/")
  found = index(folders.map(folder => folder[..]), by_name)
  for folder in folders {
    var expected = List<Int>()
    for at, name in by_name.keys() {
      if name.starts_with(folder) { expected.push(at) }
    }

    expect found.get(folder) == expected
  }
}
