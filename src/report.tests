test "the report says if even one file might have had a writer" {
  expect notes(Feed { folder: "feed", slots: [], writer_unknown: 1 })
    == ["The system couldn't say whether a writer had 1 file open."]
}
