test "a list may have blank lines, repeats and Windows line endings" {
  request = Request.parse("\u{feff}b\r\n\r\n first dance \r\nb\r\na", ["\{}.jpg"])
  expect request.photos == ["b", "first dance", "a"]
}

test "a file's path leads back to its photograph" {
  request = Request.parse("a\nb\n", ["large/\{}.jpg", "\{}/\{}.txt"])
  expect request.paths_of(1) == ["large/b.jpg", "b/b.txt"]
  expect request.file_at("large/c.jpg") is none
  expect request.files().size == 4
  for file in request.files() { expect request.file_at(request.path_of(file)) == file }
}

test "a photograph's name can't lead out of a folder" {
  name = each(".", "..", "../a", "a/b", "a\u{0}b", "a\rb")
  expect Request.parse(name, ["\{}.jpg"]) fails Problem.bad_photo(_)
}

test "a pattern has to name a file of its own in the work folder" {
  pattern = each("", "a.jpg", "/\{}.jpg", "../\{}.jpg", "./\{}.jpg", "\{}/", "a//\{}")
  expect Request.parse("a", [pattern]) fails Problem.bad_pattern(_)
}

test "no file can belong to two sets" {
  expect Request.parse("a\na_small", ["\{}.jpg", "\{}_small.jpg"]) fails Problem.shared_file(
    "a_small.jpg"
  )
}

test "earlier runs' sets come after those asked for, unless they share a file with another" {
  parsed = Request.parse("b\na_small", ["\{}.jpg", "\{}_small.jpg"])
  request = parsed.with_earlier(["a", "b", "c", "d", "d_small"])
  expect request.photos == ["b", "a_small", "c"] and request.requested_count == 2
  expect request.file_at("c_small.jpg") == FileId { photo: 2, part: 1 }
}
