// Why a request can't go any sooner.
part of words

// A few words for an obstacle, to go beside the place that it rules out.
pub fn label(obstacle: requests.Obstacle, track: Track) -> Text {
  match obstacle {
    :occupied => "Something else is on air"
    :runs_into(fixed) => "Runs into {fixed.name}"
    :overruns => "Overruns the show"
    :breaks(:limit(subject)) => "Too soon for {subject_name(track, subject)}"
    :breaks(:clean_hours) => "Clean hours"
    :queue_is_locked => "The queue can't move"
    :pushes_off(play) => "Pushes {quoted(play.track)} off the end"
    :endangers(play, _) => "Puts {quoted(play.track)} in breach"
  }
}

// The places that a reason rules out.
pub fn places(reason: Reason) -> Text {
  first = to_the_second(reason.starts[0])
  if reason.starts.size == 1 { return "at {first}" }
  "{reason.starts.size} places, {first} to {to_the_second(reason.starts[reason.starts.size - 1])}"
}

// A reason in full. Its figures are for the first place that it rules out.
pub fn explanation(reason: Reason, question: Question) -> Text {
  (start, track) = (reason.starts[0], question.request.track)
  end = start + track.seconds
  match reason.obstacle {
    :occupied => "Something else is on air."
    :runs_into(fixed) => {
      (over, due) = (length_text(end - fixed.start), to_the_second(fixed.start))
      "It would run {over} past {due}, and an announcement never moves."
    }
    :overruns => "It would run {length_text(end - question.show.end)} past the end of the show."
    :breaks(:limit(subject)) => too_soon(question, subject, start)
    :breaks(:clean_hours) => clean_hours(question.limits)
    :queue_is_locked => "The next song would have to start later."
    :pushes_off(play) => "{quoted(play.track)} would no longer end before the show does."
    :endangers(play, rule) => harm_to(play, rule, question.limits)
  }
}

fn too_soon(question: Question, subject: Subject, start: Time) -> Text {
  limit = "The limit is {limit_text(question.limits.on(subject))}."
  counted = question.show.plays.filter(
    play => play.start < start and question.limits.counts(play, subject, start)
  )
  if counted.is_empty() { return limit }
  "{limit} It would come after {plays_with_times(counted)}."
}

fn plays_with_times(plays: [Play]) -> Text {
  parts = plays.map(play => "{quoted(play.track)} at {to_the_minute(play.start)}")
  if parts.size == 1 { return parts[0] }
  "{parts[..parts.size - 1].join(", ")} and {parts[parts.size - 1]}"
}

fn clean_hours(limits: Limits) -> Text {
  hours = limits.clean_hours else panic("only clean hours can be broken")
  if hours.from == hours.until {
    return "This version is explicit, and the station is clean all day."
  }

  (from, until) = (to_the_minute(hours.from), to_the_minute(hours.until))
  "This version is explicit, and the station is clean from {from} to {until}."
}

fn harm_to(play: Play, rule: Rule, limits: Limits) -> Text {
  song = "{quoted(play.track)}, queued for {to_the_minute(play.start)},"
  if rule is :clean_hours and limits.is_indecent(play) {
    return "{song} would then run further into the clean hours."
  }

  "{song} would then be {breach(play.track, rule, limits)}."
}
