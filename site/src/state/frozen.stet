// A tab that's frozen, or in the back/forward cache, doesn't hear what other tabs save.
import json { Json }
import storage

// Reads a slot again whenever the tab is hidden or shown.
pub helper catch_up<T: Json + Copy + Owned>(slot: storage.slot<T>) {
  task read_again {
    loop {
      await Window.wait_for(["visibilitychange"])
      slot.read_again()
    }
  }
}
