// Keeps the count of those who have left the near bank. Each tab has its own, and the device has
// the furthest that any tab has got.
import ./pilgrimage { Headcount, everyone }

const key = "departed"

// A reloaded tab goes on from its own count, and a new one from the device's.
pub fn load() -> Headcount {
  count_in(Storage.get(:tab, key)) else count_in(Storage.get(:device, key)) else 0
}

pub fn keep_in_tab(departed: Headcount) {
  claim before Storage.set(area, _, _) { area == :tab }

  _ = Storage.set(:tab, key, "{departed}")
}

// Another tab may have got further or begun again, so the device's count is read afresh each time.
pub fn advance_device(departed: Headcount) {
  // What's written reads back as this count, and replaces only a lower or an unusable one.
  claim before Storage.set(area, name, value) {
    value is some(written)
      and written.to_int() == departed
      and last Storage.get(area, name) returned found
      and (found?.to_int() is not some(count) or count < departed or count > everyone)
  }

  kept = count_in(Storage.get(:device, key)) else 0
  if departed > kept { _ = Storage.set(:device, key, "{departed}") }
}

pub fn clear_device() { _ = Storage.set(:device, key, none) }

fn count_in(text: Str?) -> Headcount? { Headcount.of(try (try text).to_int()) }
