// The station's limits, which are saved in the browser.
import storage
import ../rules/limits { Limits, usual_limits }

live store = storage.slot("limits", usual_limits)

pub live limits = @store.value

pub fn set(chosen: Limits) { @store.set(chosen) }
