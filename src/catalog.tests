import ./samples { mailed, shown }

test "a combination is known by its documents, whatever their order and terms" {
  expect documents_in([shown("lease"), mailed("birth", 30)]) == ["birth", "lease"]
  expect documents_in([shown("birth"), shown("lease")]) == ["birth", "lease"]
}
