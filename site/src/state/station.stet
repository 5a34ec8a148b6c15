// The station's limits and the format of its last show, which are saved in the browser.
import storage
import ../rules/limits { Limits, usual_limits }
import ../rules/planning { Format }

live store = storage.slot("limits", usual_limits)
live format_store = storage.slot("format", Format {})

pub live limits = @store.value
pub live format = @format_store.value

// It starts from the newest saved limits, which another tab may have just changed.
pub fn change(make_change: pure fn(edit Limits)) { @store.change(it => make_change(edit it)) }

pub fn reset() { @store.change(it => it = usual_limits) }

pub fn set_format(chosen: Format) { @format_store.set(chosen) }
