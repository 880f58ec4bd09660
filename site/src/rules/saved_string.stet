// The string of banners as the browser keeps it, which is a list in JSON.
import json { Json, RawJson }
import ./banner { Banner }

// `unread` has the entries that aren't banners. They're written back as they came, since a newer
// version of the page may have saved them.
pub data SavedString is Json { banners: List<Banner> = [], unread: List<RawJson> = [] }

// If the list can't be read as a whole, each entry is read by itself, so a bad one hides no other.
pub fn SavedString.from_text(text: Str) -> SavedString? {
  if decode<List<Banner>>(text) is some(banners) { return SavedString { banners } }
  var string = SavedString {}
  for entry in try json.try_decode<List<RawJson>>(text) {
    if decode<Banner>(entry.text()) is some(banner) {
      string.banners.push(banner)
    } else {
      string.unread.push(entry)
    }
  }

  string
}

pub fn SavedString.to_text(self) -> Text {
  json.encode(@banners.map(banner => json.encode_raw(banner)) + @unread)
}

pub fn decode<T: Json + Owned>(text: Str) -> T? {
  json.decode_saved<T>(text) catch _ { none }
}
