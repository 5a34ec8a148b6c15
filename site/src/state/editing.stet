// Makes an edit by hand, and tells the DJ if it was refused or has left a song in breach.
import widgets/toasts
import ../rules/credits
import ../rules/edits { Correction, Edit }
import ../rules/requests { Question }
import ../rules/shows { Show }
import ../rules/slots { Play }
import ../rules/times { Time, hour, to_the_second }
import ../rules/tracks { Track }
import ../words
import ./desk
import ./shelf
import ./station
import ./studio

pub live in_breach = breaches(studio.show)

pub fn breaches(show: Show) -> List<Play> {
  show.plays.filter(play => station.limits.broken_by(play, show.plays) is not none)
}

pub fn apply(change: Edit) {
  try_to_apply(change) catch refusal { toasts.show(words.why_refused(refusal), kind: :error) }
}

pub fn try_to_apply(change: Edit) fails edits.Refusal {
  known = @in_breach.map(play => play.id)
  studio.apply(change)
  if change is :log(track, start) {
    warn_if_long_ago(track, start)
    warn_of_names(track)
  }

  for play in @in_breach {
    if not known.has(play.id) {
      toasts.show("That puts {words.quoted(play.track)} in breach.", kind: :warning)
    }
  }
}

// Corrects a track in the library and wherever it's in the show.
pub fn correct(was: Track, track: Track) fails edits.Refusal {
  try_to_apply(:correct(Correction { was, track }))

  // Undoing an earlier change would bring the uncorrected track back.
  studio.forget_history()
  shelf.correct(track)
}

// The DJ's own choice is checked just as a listener's is, but goes after all that's queued.
pub fn queue_last(track: Track) {
  question = Question { ..desk.question_about(track, true), is_protected: false }
  from = studio.show.plays.last().map(play => play.end()) else studio.now
  place = question.earliest(from) else {
    toasts.show(
      "{words.quoted(track)} has no place after the last song. Check it as a request to see why.",
      kind: :error,
    )
    return
  }

  studio.insert(question, place.start, none) catch _ {
    return toasts.show("The show has just changed. Try again.", kind: :warning)
  }

  toasts.show("{words.quoted(track)} goes on at {to_the_second(place.start)}.", kind: :success)
  warn_of_names(track)
}

// A time of day that's still to come is taken as yesterday's, and the log shows no dates.
fn warn_if_long_ago(track: Track, start: Time) {
  if studio.now - start <= 12 * hour { return }
  ago = times.in_words(studio.now - start)
  toasts.show(
    "{words.quoted(track)} is logged as {ago} ago. If that's wrong, press Undo.",
    kind: :warning,
    duration: 0s,
  )
}

// A request's answer says this, but a track can also get into the show without one.
fn warn_of_names(track: Track) {
  for name in credits.doubtful(track.artists) { toasts.show(words.doubt(name), kind: :warning) }
}
