// What a swap gains, and what it does to the queue.
part of words

// A swap's start, and how many other songs it moves each way.
pub fn swap_gain(swap: Swap) -> Text {
  pushed = if swap.moved == 0 { "no song is" } else { swap.moved.with_noun("song is", "songs are") }
  text = "The request starts at {to_the_second(swap.place.start)}, and {pushed} pushed later."
  if swap.gap is :closed(songs, seconds) { "{text} {sooner(songs, seconds)}" } else { text }
}

// Which song a swap drops, and what the request follows.
pub fn swap_plan(swap: Swap, now: Time) -> Text {
  goes = "{quoted(swap.dropped.track)} goes"
  start = to_the_second(swap.place.start)
  cue = advice.cue(swap.place, now)
    else return "{goes}, and the request is next in the show, at {start}."
  after = match cue.after {
    :song(play) => quoted(play.track)
    :announcement(fixed) => announcement_name(fixed)
    :open => content_name(cue.after)
  }

  wait = if cue.wait > 0 { " and {times.in_words(cue.wait)} of open time" } else { "" }
  "{goes}, and the request follows {after}{wait}, at {start}."
}

// What a swap does to the rest of the queue. `rest` is the question without the dropped song.
pub fn swap_effect(rest: Question, swap: Swap) -> Text {
  pushed = effect(rest, swap.place)
  match swap.gap {
    :nothing_to_close => pushed
    :closed(songs, seconds) if swap.moved == 0 =>
      "No song is pushed later. {sooner(songs, seconds)}"
    :closed(songs, seconds) => "{pushed} {sooner(songs, seconds)}"
    :left_open(play) =>
      "{pushed} The gap stays open, since closing it would put {quoted(play.track)} in breach."
  }
}

fn sooner(songs: Int, seconds: Int) -> Text {
  "{songs.with_noun("song starts", "songs start")} {length_text(seconds)} sooner."
}
