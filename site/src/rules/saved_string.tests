// Doorway No. 1 as the first version of the page saved it, and an entry that isn't a banner.
const sample = `[{"id":{"level":"doorway","number":1},"work":{"creases":{"columns":{"length":7,`
  + `"near":2,"far":0},"rows":{"length":5,"near":0,"far":0}},"cuts":[{"column":0,"row":1},`
  + `{"column":1,"row":1},{"column":0,"row":2},{"column":6,"row":3},{"column":0,"row":4},`
  + `{"column":1,"row":4},{"column":4,"row":4},{"column":6,"row":4},{"column":6,"row":0}],`
  + `"keeps":[]}},{"id":"from a newer version"}]`

// `stet test --thorough` also reads damaged copies of both texts.
test "a saved string is read, and loses nothing when it's written and read again" {
  first = SavedString.from_text(sample) else panic("it's a list")
  expect first.banners.size == 1 and first.unread.size == 1
  second = SavedString.from_text(first.to_text()) else panic("it's still a list")
  expect second.banners == first.banners
  expect second.to_text().ends_with(`,{"id":"from a newer version"}]`)
}
