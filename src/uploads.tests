fn upload_of(size: layout.Offset) -> Upload {
  Upload { content: Content { id: "id", size, sha256: "hash" }, hashes: Frozen.of([]) }
}

test "a publisher's quota counts only their own files" {
  var state = State {}
  largest = upload_of(max_file_size)
  for i in 0..64 {
    expect add_file(edit state, FileKey { publisher: "ann", name: "{i}" }, largest)
      == largest.content
  }

  one_more = FileKey { publisher: "ann", name: "more" }
  expect add_file(edit state, one_more, upload_of(1)) fails error.Error { status: 403, .. }
  expect add_file(edit state, FileKey { publisher: "bo", name: "more" }, largest) == largest.content
}
