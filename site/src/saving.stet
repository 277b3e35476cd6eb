// Keeps what the vet writes, so that a reload brings back a tab's own and a new tab opens on the
// latest from any. Each value has a slot that the tabs share, and one in the tab's session.
import json { Json }
import storage

// The slots' keys stay with the caller, where `stet accept` can record them.
pub helper by_tab<T: Json + Copy + Owned + Equal>(latest: storage.slot<T>, own: storage.slot<T>) {
  // It's only called as the page opens, so two tabs can show two bulls.
  pub fn restore() -> T { own.found else latest.value }

  pub fn save(written: T) {
    // A reload changes nothing, so it leaves the latest value to the tab that wrote it.
    if own.found == written { return }
    own.set(written)
    latest.set(written)
  }
}
