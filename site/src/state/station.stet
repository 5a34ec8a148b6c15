// The station's limits and the format of its last show, which are saved in the browser.
import storage
import ../rules/limits { Limits, usual_limits }
import ../rules/planning { Format }

live store = storage.slot("limits", usual_limits)
live format_store = storage.slot("format", Format {})

pub live limits = @store.value
pub live format = @format_store.value

pub fn set(chosen: Limits) { @store.set(chosen) }

pub fn set_format(chosen: Format) { @format_store.set(chosen) }
