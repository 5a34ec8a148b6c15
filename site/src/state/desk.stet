// The request that the DJ is looking at, and the answer to it.
import widgets/toasts
import ../rules/advice
import ../rules/requests { Question, Request }
import ../rules/slots { Play }
import ../rules/swaps
import ../rules/times { Time, to_the_second }
import ../rules/tracks { Track }
import ../words
import ./shelf
import ./station
import ./studio

// The text in the search field, and the track that was picked from it.
pub var typed = ""
var track_id: Int? = none

pub var listener = ""
pub var can_move_queue = true

// The song that the chosen swap drops. A removed play's id may be given to the next, so this has
// the track's too.
data Choice { play_id: Int, track_id: Int }
var choice: Choice? = none

fn Choice.of(play: Play) -> Choice { Choice { play_id: play.id, track_id: play.track.id } }

pub live track = if @track_id is some(id) { shelf.library.track(id) } else { none }

pub live question = if @track is some(chosen) {
  question_about(chosen, @can_move_queue)
} else {
  none
}

pub live verdict = @question.map(asked => advice.verdict(asked))

// When the request starts with no swap, or else the end of the show.
live until = @verdict?.place()?.start else studio.show.end

// The places that come before the answer, and don't work.
pub live attempts = @question.map(asked => advice.attempts(asked, @until)) else []

pub live offer = @question.map(asked => swaps.offer(asked, @until)) else []

pub live swap = @offer.first_where(it => Choice.of(it.dropped) == @choice)

// A swap that comes back into the offer has to be chosen again.
task forget_choice {
  run while @choice is not none and @swap is none

  @choice = none
}

// The question without the song that the chosen swap drops.
pub live swapped = if @question is some(asked) and @swap is some(chosen) {
  swaps.without(asked, chosen.dropped)
} else {
  none
}

// The running order and the timeline draw these, which follow the chosen swap if there is one.
pub live place = if @swap is some(chosen) { chosen.place } else { @verdict?.place() }
pub live shown_verdict = if @swapped is some(asked) { advice.verdict(asked) } else { @verdict }

pub live shown_attempts = if @swapped is some(asked) and @place is some(found) {
  advice.attempts(asked, found.start)
} else {
  @attempts
}

// The show as it would be if the DJ said yes.
pub live preview = @place?.show else studio.show

// When the request would start if a locked queue could move, if that's any better.
pub fn start_if_unlocked() -> Time? {
  if @can_move_queue { return none }
  start = (try question_about(try @track, true).earliest(studio.now)).start
  if @verdict?.place() is some(locked) and locked.start <= start { none } else { start }
}

pub fn question_about(track: Track, can_move_queue: Bool) -> Question {
  Question {
    request: Request { track, can_move_queue },
    show: studio.show,
    limits: station.limits,
    now: studio.now,
  }
}

pub fn is_request(play: Play) -> Bool { @place?.start == play.start }

// An answer about the last song mustn't stay up beside the name of another.
pub fn search(text: Str) {
  @typed = text
  @track_id = none
  @choice = none
}

pub fn choose(track: Track) {
  @typed = track.title.written
  @track_id = track.id
  @choice = none
}

pub fn set_can_move_queue(can_move: Bool) {
  @can_move_queue = can_move
  @choice = none
}

// None goes back to the plain answer.
pub fn choose_swap(dropped: Play?) { @choice = dropped.map(play => Choice.of(play)) }

pub fn set_listener(name: Str) { @listener = name }

// The listener's name has no bearing on the answer, so it's only added once that's acted on.
fn listener_name() -> Text? {
  if @listener.is_blank() { none } else { @listener.trim() }
}

pub fn accept() {
  asked = @question else return
  start = @place?.start else return
  dropped = copy @swap?.dropped
  {
    if dropped is some(play) {
      studio.swap(asked, play, start, listener_name())
    } else {
      studio.insert(asked, start, listener_name())
    }
  } catch _ {
    toasts.show("The show has just changed. Here's the new answer.", kind: :warning)
    return
  }

  also = dropped.map(play => ", and {words.quoted(play.track)} is dropped") else ""
  toasts.show(
    "{words.quoted(asked.request.track)} goes on at {to_the_second(start)}{also}.",
    kind: :success,
  )
  clear()
}

pub fn pass_on() {
  asked = Request { ..(@question else return).request, listener: listener_name() }
  studio.pass_on(asked)
  toasts.show("{words.quoted(asked.track)} is on the list for the next DJ.")
  clear()
}

fn clear() {
  search("")
  @listener = ""
}

// Puts an earlier request back on the desk.
pub fn reopen(track: Track, name: Str) {
  choose(track)
  @listener = name
}
