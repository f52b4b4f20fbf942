import ./request { Request }

test "each photograph goes in the list for its outcome" {
  outcomes: List<Outcome> = [:missing, :delivered, :doubtful(:unchecked), :delivered]
  lists = Lists.of(["d", "c", "b", "a"], outcomes, 4)
  expect lists.summary() == "2 delivered, 1 doubtful, 1 missing"
  expect lists.files() == [
    ("delivered.txt", "c\na\n"),
    ("doubtful.txt", "b\n"),
    ("missing.txt", "d\n"),
    ("retry.txt", "d\nb\n"),
  ]
}

test "an earlier run's set is listed only if it's been lost" {
  lists =
    Lists.of(["a", "b", "c", "d"], [:delivered, :delivered, :doubtful(:unchecked), :missing], 1)
  expect lists == Lists { delivered: ["a"], doubtful: ["c"], missing: ["d"], retry: ["c", "d"] }
}

test "a second run reads back the names that the first one wrote" (list: Text) {
  first = Request.parse(list, ["\{}"]) catch _ { return }
  name = each(0..first.photos.size + 1)
  rest = first.photos[name..]
  expect Request.parse(as_lines(rest), ["\{}"]).photos == rest
}

test "a byte-order mark in the middle of a list isn't part of a name" {
  expect Request.parse("a\n\u{feff}b\n", ["\{}"]).photos == ["a", "b"]
}
