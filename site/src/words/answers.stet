// The answer to a request, and what saying yes would do.
part of words

pub fn headline(verdict: Verdict, now: Time) -> Text {
  claim (result == "Play it now") == (verdict is :play_now(_))
  claim (result == "Pass it on") == (verdict is :pass_on)

  // If a song is the last thing before the request, that's the song that it names.
  claim if verdict is :play_later(place) {
    every play in place.show.plays {
      if advice.is_last_before(place, now, play.end()) {
        result == "Play it after “{play.track.title.written}”"
      }
    }
  }

  // Otherwise it names the announcement that's last, or gives a time if there's nothing to follow.
  claim if verdict is :play_later(place) {
    every fixed in place.show.announcements {
      if advice.is_last_before(place, now, fixed.end()) {
        result
          == if fixed.is_news {
            "Play it after the {to_the_minute(fixed.start)} news"
          } else {
            "Play it after {fixed.name}"
          }
      }
    }
  }

  claim if verdict is :play_later(place) and advice.cue(place, now) is none {
    result == "Play it at {to_the_second(place.start)}"
  }

  match verdict {
    :play_now(_) => "Play it now"
    :play_later(place) => match advice.cue(place, now)?.after {
      some(:song(play)) => "Play it after {quoted(play.track)}"
      some(:announcement(fixed)) => "Play it after {announcement_name(fixed)}"
      else => "Play it at {to_the_second(place.start)}"
    }
    :pass_on => "Pass it on"
  }
}

// A verdict in a word or two, to compare versions by.
pub fn summary(verdict: Verdict) -> Text {
  match verdict {
    :play_now(_) => "Now"
    :play_later(place) => to_the_minute(place.start)
    :pass_on => "Pass on"
  }
}

pub fn already_coming(play: Play) -> Text {
  song = "{quoted(play.track)} ({play.track.version})"
  "It's already coming up: {song} at {to_the_second(play.start)}."
}

// The line under the headline, which says exactly when.
pub fn timing(verdict: Verdict, question: Question) -> Text {
  place = verdict.place() else {
    if question.now >= question.show.end { return "This show is over." }
    return "There's no place for it before the show ends at {to_the_minute(question.show.end)}."
  }

  if place.start == question.now { return "Nothing is on air, so it can start this second." }
  wait = times.in_words(place.start - question.now)
  start = to_the_second(place.start)
  cue = advice.cue(place, question.now) else return "That's {wait} from now."
  if cue.wait > 0 {
    return "Not straight after: fill {times.in_words(cue.wait)} first, and start it at {start}."
  }

  match (verdict, cue.after) {
    (:play_now(_), :song(play)) => "It's next. Start it as {quoted(play.track)} ends, at {start}."
    else => "It starts at {start}, which is {wait} from now."
  }
}

// What saying yes does to the rest of the queue.
pub fn effect(question: Question, place: Place) -> Text {
  moved = advice.shifts(question, place)
  if moved.is_empty() { return "Nothing else moves." }

  most = length_text(moved.map(shift => shift.play.start - shift.from).max() else 0)
  var text = if moved.size == 1 {
    "1 queued song starts {most} later."
  } else {
    "{moved.size} queued songs start later, by up to {most}."
  }

  for shift in moved {
    if shift.crosses_announcement {
      text.add(" {quoted(shift.play.track)} has to wait until after an announcement.")
    }
  }

  text
}

// What was checked for a place, with how much of each limit the request would use.
pub fn checks(question: Question, place: Place) -> List<Text> {
  (track, limits) = (question.request.track, question.limits)
  var lines = List<Text>()
  for subject in track.subjects() {
    tally = limits.tally(place.show.plays, subject, place.start)
    limit = limit_text(limits.on(subject))
    lines.push("Play {tally} for {subject_name(track, subject)} (the limit is {limit}).")
  }

  lines + ["It puts no queued song in breach, and touches no announcement."]
}

// A request as a line of a note to the next DJ.
pub fn note(request: requests.Request) -> Text {
  who = if request.listener is some(name) { ", for {name}" } else { "" }
  "{full_name(request.track)}{who}"
}
