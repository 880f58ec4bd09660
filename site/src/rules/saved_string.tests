import ./old_saves

const sample = "[{old_saves.first_banner}," + `{"id":"from a newer version"}]`

// `stet test --thorough` also reads damaged copies of both texts.
test "a saved string is read, and loses nothing when it's written and read again" {
  first = SavedString.from_text(sample) else panic("it's a list")
  expect first.banners.size == 1 and first.unread.size == 1
  second = SavedString.from_text(first.to_text()) else panic("it's still a list")
  expect second.banners == first.banners
  expect second.to_text().ends_with(`,{"id":"from a newer version"}]`)
}
