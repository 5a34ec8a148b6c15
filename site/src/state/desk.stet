// The request that the DJ is looking at, and the answer to it.
import widgets/toasts
import ../rules/advice
import ../rules/requests { Question, Request }
import ../rules/slots { Play }
import ../rules/times { Time, to_the_second }
import ../rules/tracks { Track }
import ../words
import ./shelf
import ./station
import ./studio

// The text in the search field, and the track that was picked from it.
pub var typed = ""
var track_id: Int? = none

pub var listener = ""
pub var can_move_queue = true

pub live track = if @track_id is some(id) { shelf.library.track(id) } else { none }

pub live question = if @track is some(chosen) {
  question_about(chosen, @can_move_queue)
} else {
  none
}

pub live verdict = @question.map(asked => advice.verdict(asked))

pub live place = @verdict?.place()

// The show as it would be if the DJ said yes.
pub live preview = @place?.show else studio.show

// The places that come before the answer, and don't work.
pub live attempts = if @question is some(asked) {
  advice.attempts(asked, @place?.start else asked.show.end)
} else {
  []
}

// When the request would start if a locked queue could move, if that's any better.
pub fn start_if_unlocked() -> Time? {
  if @can_move_queue { return none }
  start = (try question_about(try @track, true).earliest(studio.now)).start
  if @place is some(locked) and locked.start <= start { none } else { start }
}

pub fn question_about(track: Track, can_move_queue: Bool) -> Question {
  Question {
    request: Request { track, can_move_queue },
    show: studio.show,
    limits: station.limits,
    now: studio.now,
  }
}

pub fn is_request(play: Play) -> Bool { @place?.start == play.start }

// An answer about the last song mustn't stay up beside the name of another.
pub fn search(text: Str) {
  @typed = text
  @track_id = none
}

pub fn choose(track: Track) {
  @typed = track.title.written
  @track_id = track.id
}

pub fn set_can_move_queue(can_move: Bool) { @can_move_queue = can_move }

pub fn set_listener(name: Str) { @listener = name }

// The listener's name has no bearing on the answer, so it's only added once that's acted on.
fn listener_name() -> Text? {
  if @listener.is_blank() { none } else { @listener.trim() }
}

pub fn accept() {
  asked = @question else return
  start = @place?.start else return
  studio.insert(asked, start, listener_name()) catch _ {
    toasts.show("The show has just changed. Here's the new answer.", kind: :warning)
    return
  }

  toasts.show(
    "{words.quoted(asked.request.track)} goes on at {to_the_second(start)}.",
    kind: :success,
  )
  clear()
}

pub fn pass_on() {
  asked = Request { ..(@question else return).request, listener: listener_name() }
  studio.pass_on(asked)
  toasts.show("{words.quoted(asked.track)} is on the list for the next DJ.")
  clear()
}

fn clear() {
  search("")
  @listener = ""
}

// Puts an earlier request back on the desk.
pub fn reopen(track: Track, name: Str) {
  choose(track)
  @listener = name
}
