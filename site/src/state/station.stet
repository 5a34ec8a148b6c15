// The station's limits and the format of its last show, which are saved in the browser.
import storage
import ../rules/limits { Limits, usual_clean_hours, usual_limits }
import ../rules/planning { Format }
import ./losses

live slot = storage.slot("limits", usual_limits)
live store = losses.reported(:limits, @slot)
live format_store = storage.slot("format", Format {})

// The clean hours as they were when they were last turned off.
live last_hours = storage.slot("clean hours", usual_clean_hours)

pub live limits = @store.value
pub live format = @format_store.value

// It starts from the newest saved limits, which another tab may have just changed.
pub fn change(make_change: pure fn(edit Limits)) { @store.change(it => make_change(edit it)) }

pub fn turn_clean_hours(is_on: Bool) {
  hours = copy @last_hours.value
  if is_on {
    return @store.change(it => it.clean_hours = it.clean_hours else hours)
  }

  if @store.change(it => it.clean_hours.take()) is some(was) { @last_hours.set(was) }
}

pub fn reset() { @store.change(it => it = usual_limits) }

pub fn set_format(chosen: Format) { @format_store.set(chosen) }
