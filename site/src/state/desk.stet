// The request that the DJ is looking at, and the answer to it.
import ../rules/advice
import ../rules/requests { Question, Request }
import ../rules/slots { Play }
import ../rules/tracks { Track }
import ./shelf
import ./station
import ./studio

// The text in the search field, and the track that was picked from it.
pub var typed = ""
var track_id: Int? = none

pub var listener = ""
pub var can_move_queue = true

pub live track = if @track_id is some(id) { shelf.library.track(id) } else { none }

pub live question = if @track is some(chosen) {
  question_about(chosen, @can_move_queue)
} else {
  none
}

pub live verdict = @question.map(asked => advice.verdict(asked))

pub live place = @verdict?.place()

// The show as it would be if the DJ said yes.
pub live preview = @place?.show else studio.show

// The places that come before the answer, and don't work.
pub live attempts = if @question is some(asked) {
  advice.attempts(asked, @place?.start else asked.show.end)
} else {
  []
}

pub fn question_about(track: Track, can_move_queue: Bool) -> Question {
  Question {
    request: Request { track, can_move_queue },
    show: studio.show,
    limits: station.limits,
    now: studio.now,
  }
}

pub fn is_request(play: Play) -> Bool { @place?.start == play.start }

// An answer about the last song mustn't stay up beside the name of another.
pub fn search(text: Str) {
  @typed = text
  @track_id = none
}

pub fn choose(track: Track) {
  @typed = track.title.written
  @track_id = track.id
}

pub fn set_can_move_queue(can_move: Bool) { @can_move_queue = can_move }
