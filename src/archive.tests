test "any marks read back as they were saved" (saved: SavedMarks) {
  expect json.decode_saved<SavedMarks>(json.pretty(json.encode(saved))) == saved
}
