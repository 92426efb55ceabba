// Saving to the browser's storage, in a way that still follows other tabs after a failure.
import json { Json }
import storage

// Once its save has failed, a slot stops following other tabs. So `saved` is only read, and this
// saves through a second slot with the same key. Afterward `saved` has what's really in the
// storage, which is how the caller knows of a failure.
//
// The caller makes `saved`, since Stet only checks that old saves still open where a slot's key is
// spelled out.
pub helper saver<T: Json + Copy + Owned>(key: Str, default: T, saved: storage.slot<T>) {
  live writer = storage.slot(key, default, shows_notice: false)

  // To `saved`, this tab's own save is an outside change. It's heard while this is true.
  pub var is_saving = false

  pub fn save(next: T) {
    @is_saving = true
    @writer.set(next)
    saved.read_again()
    @is_saving = false
  }
}
