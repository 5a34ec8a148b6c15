// The running order's lines, and why an edit to it wasn't made.
part of words

// Who a play is by, which version it is, and who asked for it.
pub fn byline(play: Play) -> Text {
  var text = play.track.credit()
  if play.track.version != entries.usual_version { text.add(" · {play.track.version}") }
  if play.requested_by is some(listener) { text.add(" · for {listener}") }
  text
}

pub fn content_name(content: Content) -> Text {
  match content {
    :song(play) => "{quoted(play.track)} by {play.track.credit()}"
    :announcement(fixed) => fixed.name
    :open => "Open time"
  }
}

// Why an edit by hand wasn't made.
pub fn why_refused(refusal: Refusal) -> Text {
  match refusal {
    :not_queued => "That song is no longer in the queue."
    :overruns => "The last song wouldn't end before the show does."
    :kept_overruns => "A song from the last show wouldn't end before this one starts."
    :kept_runs_into(fixed) => {
      // The running order doesn't list it, so it needs its time. The news has that in its name.
      time = if fixed.is_news { "" } else { " at {to_the_minute(fixed.start)}" }
      "A song from the last show would run into {announcement_name(fixed)}{time}."
    }
    :not_yet => "That time hasn't come yet."
    :overlaps => "Something else was on air for part of that time."
  }
}
