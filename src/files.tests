test "a publisher's quota counts only their own files" {
  var state = State {}
  largest = Content { id: "id", size: max_file_size, sha256: "hash" }
  for i in 0..64 {
    expect add_file(edit state, FileKey { publisher: "ann", name: "{i}" }, largest) == largest
  }

  one_more = FileKey { publisher: "ann", name: "more" }
  expect add_file(edit state, one_more, Content { ..largest, size: 1 }) fails error.Error {
    status: 403,
    ..,
  }

  expect add_file(edit state, FileKey { publisher: "bo", name: "more" }, largest) == largest
}
