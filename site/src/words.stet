// The sentences that the page says about a request.
import ./rules/advice { Reason, Verdict }
import ./rules/edits { Refusal }
import ./rules/entries
import ./rules/limits { Limit, Limits, Rule }
import ./rules/names { Name }
import ./rules/requests { Place, Question }
import ./rules/running_order { Content }
import ./rules/slots { Announcement, Play }
import ./rules/swaps { Swap }
import ./rules/times { Time, length_text, to_the_minute, to_the_second }
import ./rules/tracks { Subject, Track }

pub fn quoted(track: Track) -> Text { "“{track.title}”" }

// As in "“Heron” by Wren Adeyemi (Original)".
pub fn full_name(track: Track) -> Text { "{quoted(track)} by {track.credit()} ({track.version})" }

// What an announcement is called within a sentence.
fn announcement_name(fixed: Announcement) -> Text {
  if fixed.is_news { "the {to_the_minute(fixed.start)} news" } else { fixed.name }
}

pub fn counts_as_one(artist: Name) -> Text { "“{artist}” counts as one artist." }

// For a name in the library that may be several artists.
pub fn doubt(artist: Name) -> Text {
  "{counts_as_one(artist)} If it's several, edit the track in the Library to part them."
}

// The name of a subject that this track counts toward.
pub fn subject_name(track: Track, subject: Subject) -> Text {
  match subject {
    :song(_, key) => "this song{by_whom(track, key)}"
    :artist(key) => track.artists.first_where(artist => artist.key == key)?.written else key
    :album(key) => "the album {track.album?.written else key}"
    :explicit => "explicit lyrics"
  }
}

// A collaboration has a song limit for each of its artists, which this tells apart.
pub fn by_whom(track: Track, key: Str) -> Text {
  if track.artists.size == 1 { "" } else { " by {subject_name(track, :artist(key))}" }
}

pub fn limit_text(limit: Limit) -> Text {
  if limit.plays == 0 { return "none at all" }
  "{limit.plays} in {limit.minutes.with_noun("minute", "minutes")}"
}

// How a song stands with a rule that it breaks, as in "over the limit for Ann (2 in 60 minutes)".
pub fn breach(track: Track, rule: Rule, limits: Limits) -> Text {
  match rule {
    :limit(subject) =>
      "over the limit for {subject_name(track, subject)} ({limit_text(limits.on(subject))})"
    :clean_hours => "explicit in the clean hours"
  }
}

pub fn headline(verdict: Verdict, now: Time) -> Text {
  claim (result == "Play it now") == (verdict is :play_now(_))
  claim (result == "Pass it on") == (verdict is :pass_on)

  // If a song is the last thing before the request, that's the song that it names.
  claim if verdict is :play_later(place) {
    every play in place.show.plays {
      if advice.is_last_before(place, now, play.end()) {
        result == "Play it after “{play.track.title.written}”"
      }
    }
  }

  // Otherwise it names the announcement that's last, or gives a time if there's nothing to follow.
  claim if verdict is :play_later(place) {
    every fixed in place.show.announcements {
      if advice.is_last_before(place, now, fixed.end()) {
        result
          == if fixed.is_news {
            "Play it after the {to_the_minute(fixed.start)} news"
          } else {
            "Play it after {fixed.name}"
          }
      }
    }
  }

  claim if verdict is :play_later(place) and advice.cue(place, now) is none {
    result == "Play it at {to_the_second(place.start)}"
  }

  match verdict {
    :play_now(_) => "Play it now"
    :play_later(place) => match advice.cue(place, now)?.after {
      some(:song(play)) => "Play it after {quoted(play.track)}"
      some(:announcement(fixed)) => "Play it after {announcement_name(fixed)}"
      else => "Play it at {to_the_second(place.start)}"
    }
    :pass_on => "Pass it on"
  }
}

pub fn already_coming(play: Play) -> Text {
  song = "{quoted(play.track)} ({play.track.version})"
  "It's already coming up: {song} at {to_the_second(play.start)}."
}

// The line under the headline, which says exactly when.
pub fn timing(verdict: Verdict, question: Question) -> Text {
  place = verdict.place() else {
    if question.now >= question.show.end { return "This show is over." }
    return "There's no place for it before the show ends at {to_the_minute(question.show.end)}."
  }

  if place.start == question.now { return "Nothing is on air, so it can start this second." }
  wait = times.in_words(place.start - question.now)
  start = to_the_second(place.start)
  cue = advice.cue(place, question.now) else return "That's {wait} from now."
  if cue.wait > 0 {
    return "Not straight after: fill {times.in_words(cue.wait)} first, and start it at {start}."
  }

  match (verdict, cue.after) {
    (:play_now(_), :song(play)) => "It's next. Start it as {quoted(play.track)} ends, at {start}."
    else => "It starts at {start}, which is {wait} from now."
  }
}

// What saying yes does to the rest of the queue.
pub fn effect(question: Question, place: Place) -> Text {
  moved = advice.shifts(question, place)
  if moved.is_empty() { return "Nothing else moves." }

  most = length_text(moved.map(shift => shift.play.start - shift.from).max() else 0)
  var text = if moved.size == 1 {
    "1 queued song starts {most} later."
  } else {
    "{moved.size} queued songs start later, by up to {most}."
  }

  for shift in moved {
    if shift.crosses_announcement {
      text.add(" {quoted(shift.play.track)} has to wait until after an announcement.")
    }
  }

  text
}

// A swap's start, and how many other songs it moves each way.
pub fn swap_gain(swap: Swap) -> Text {
  pushed = if swap.moved == 0 { "no song is" } else { swap.moved.with_noun("song is", "songs are") }
  text = "The request starts at {to_the_second(swap.place.start)}, and {pushed} pushed later."
  if swap.gap is :closed(songs, seconds) { "{text} {sooner(songs, seconds)}" } else { text }
}

// What a swap does to the rest of the queue. `rest` is the question without the dropped song.
pub fn swap_effect(rest: Question, swap: Swap) -> Text {
  pushed = effect(rest, swap.place)
  match swap.gap {
    :nothing_to_close => pushed
    :closed(songs, seconds) if swap.moved == 0 =>
      "No song is pushed later. {sooner(songs, seconds)}"
    :closed(songs, seconds) => "{pushed} {sooner(songs, seconds)}"
    :left_open(play) =>
      "{pushed} The gap stays open, since closing it would put {quoted(play.track)} in breach."
  }
}

fn sooner(songs: Int, seconds: Int) -> Text {
  "{songs.with_noun("song starts", "songs start")} {length_text(seconds)} sooner."
}

// Which song a swap drops, and what the request follows.
pub fn swap_plan(swap: Swap, now: Time) -> Text {
  goes = "{quoted(swap.dropped.track)} goes"
  start = to_the_second(swap.place.start)
  cue = advice.cue(swap.place, now)
    else return "{goes}, and the request is next in the show, at {start}."
  after = match cue.after {
    :song(play) => quoted(play.track)
    :announcement(fixed) => announcement_name(fixed)
    :open => content_name(cue.after)
  }

  wait = if cue.wait > 0 { " and {times.in_words(cue.wait)} of open time" } else { "" }
  "{goes}, and the request follows {after}{wait}, at {start}."
}

// What was checked for a place, with how much of each limit the request would use.
pub fn checks(question: Question, place: Place) -> List<Text> {
  (track, limits) = (question.request.track, question.limits)
  var lines = List<Text>()
  for subject in track.subjects() {
    tally = limits.tally(place.show.plays, subject, place.start)
    limit = limit_text(limits.on(subject))
    lines.push("Play {tally} for {subject_name(track, subject)} (the limit is {limit}).")
  }

  lines + ["It puts no queued song in breach, and touches no announcement."]
}

// A few words for an obstacle, to go beside the place that it rules out.
pub fn label(obstacle: requests.Obstacle, track: Track) -> Text {
  match obstacle {
    :occupied => "Something else is on air"
    :runs_into(fixed) => "Runs into {fixed.name}"
    :overruns => "Overruns the show"
    :breaks(:limit(subject)) => "Too soon for {subject_name(track, subject)}"
    :breaks(:clean_hours) => "Clean hours"
    :queue_is_locked => "The queue can't move"
    :pushes_off(play) => "Pushes {quoted(play.track)} off the end"
    :endangers(play, _) => "Puts {quoted(play.track)} in breach"
  }
}

// A reason in full. Its figures are for the first place that it rules out.
pub fn explanation(reason: Reason, question: Question) -> Text {
  (start, track) = (reason.starts[0], question.request.track)
  end = start + track.seconds
  match reason.obstacle {
    :occupied => "Something else is on air."
    :runs_into(fixed) => {
      (over, due) = (length_text(end - fixed.start), to_the_second(fixed.start))
      "It would run {over} past {due}, and an announcement never moves."
    }
    :overruns => "It would run {length_text(end - question.show.end)} past the end of the show."
    :breaks(:limit(subject)) => too_soon(question, subject, start)
    :breaks(:clean_hours) => clean_hours(question.limits)
    :queue_is_locked => "The next song would have to start later."
    :pushes_off(play) => "{quoted(play.track)} would no longer end before the show does."
    :endangers(play, rule) => harm_to(play, rule, question.limits)
  }
}

fn harm_to(play: Play, rule: Rule, limits: Limits) -> Text {
  song = "{quoted(play.track)}, queued for {to_the_minute(play.start)},"
  if rule is :clean_hours and limits.is_indecent(play) {
    return "{song} would then run further into the clean hours."
  }

  "{song} would then be {breach(play.track, rule, limits)}."
}

fn too_soon(question: Question, subject: Subject, start: Time) -> Text {
  limit = "The limit is {limit_text(question.limits.on(subject))}."
  counted = question.show.plays.filter(
    play => play.start < start and question.limits.counts(play, subject, start)
  )
  if counted.is_empty() { return limit }
  "{limit} It would come after {plays_with_times(counted)}."
}

fn plays_with_times(plays: [Play]) -> Text {
  parts = plays.map(play => "{quoted(play.track)} at {to_the_minute(play.start)}")
  if parts.size == 1 { return parts[0] }
  "{parts[..parts.size - 1].join(", ")} and {parts[parts.size - 1]}"
}

fn clean_hours(limits: Limits) -> Text {
  hours = limits.clean_hours else panic("only clean hours can be broken")
  if hours.from == hours.until {
    return "This version is explicit, and the station is clean all day."
  }

  (from, until) = (to_the_minute(hours.from), to_the_minute(hours.until))
  "This version is explicit, and the station is clean from {from} to {until}."
}

// The places that a reason rules out.
pub fn places(reason: Reason) -> Text {
  first = to_the_second(reason.starts[0])
  if reason.starts.size == 1 { return "at {first}" }
  "{reason.starts.size} places, {first} to {to_the_second(reason.starts[reason.starts.size - 1])}"
}

// A verdict in a word or two, to compare versions by.
pub fn summary(verdict: Verdict) -> Text {
  match verdict {
    :play_now(_) => "Now"
    :play_later(place) => to_the_minute(place.start)
    :pass_on => "Pass on"
  }
}

// Who a play is by, which version it is, and who asked for it.
pub fn byline(play: Play) -> Text {
  var text = play.track.credit()
  if play.track.version != entries.usual_version { text.add(" · {play.track.version}") }
  if play.requested_by is some(listener) { text.add(" · for {listener}") }
  text
}

pub fn content_name(content: Content) -> Text {
  match content {
    :song(play) => "{quoted(play.track)} by {play.track.credit()}"
    :announcement(fixed) => fixed.name
    :open => "Open time"
  }
}

// A request as a line of a note to the next DJ.
pub fn note(request: requests.Request) -> Text {
  who = if request.listener is some(name) { ", for {name}" } else { "" }
  "{full_name(request.track)}{who}"
}

// Why an edit by hand wasn't made.
pub fn why_refused(refusal: Refusal) -> Text {
  match refusal {
    :not_queued => "That song is no longer in the queue."
    :overruns => "The last song wouldn't end before the show does."
    :kept_overruns => "A song from the last show wouldn't end before this one starts."
    :kept_runs_into(fixed) => {
      // The running order doesn't list it, so it needs its time. The news has that in its name.
      time = if fixed.is_news { "" } else { " at {to_the_minute(fixed.start)}" }
      "A song from the last show would run into {announcement_name(fixed)}{time}."
    }
    :not_yet => "That time hasn't come yet."
    :overlaps => "Something else was on air for part of that time."
  }
}
