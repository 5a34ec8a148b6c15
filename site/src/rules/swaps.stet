// Which queued song to drop, so that a request goes on sooner.
import ./gaps { Gap }
import ./requests { Place, Question }
import ./slots { Play }
import ./times { Time }
import ./tracks { Subject }

part proofs/swaps

// `place` has the show as the swap would leave it, and `moved` counts the songs it pushes later.
pub data Swap { dropped: Play, place: Place, moved: Int, gap: Gap = :nothing_to_close }

const most_offered = 3

pub fn may_drop(question: Question, play: Play) -> Bool {
  spec track = question.request.track
  spec is_the_request = play.track.title.stem == track.title.stem
    and any artist in play.track.artists { track.artists.any(it => it.key == artist.key) }
  claim result
    == (play.start > question.now
      and play.start >= question.show.start
      and not play.is_protected()
      and not is_the_request)

  question.show.is_in_own_queue(play, question.now)
    and not play.is_protected()
    and not play.track.counts_as(question.request.track)
}

// The same question, once this song has been removed by hand.
pub fn without(question: Question, dropped: Play) -> Question {
  Question { ..copy question, show: question.show.without(dropped.id) }
}

// Whether the request may start then without this song, and closing up then leaves `after`.
pub spec fn allows(question: Question, dropped: Play, start: Time, after: [Play]) -> Bool {
  rest = without(question, dropped)
  any open: List<Play> {
    rest.allows(start, open) and gaps.ends_with(rest, dropped, start, open, after)
  }
}

// Whether a swap drops a song that it may, and no sooner second works without it.
spec fn Swap.is_earliest(self, question: Question) -> Bool {
  rest = without(question, @dropped)
  question.show.plays.has(@dropped)
    and may_drop(question, @dropped)
    and @place.show.has_frame_of(question.show)
    and every start: Time, after: List<Play> {
      if rest.allows(start, after) {
        @place.start < start or (@place.start == start and @moved == rest.moves(start, after))
      }
    }
}

// A swap as the search finds it, with its gap still open.
spec fn Swap.is_found(self, question: Question) -> Bool {
  @is_earliest(question) and without(question, @dropped).allows(@place.start, @place.show.plays)
}

// A swap as it's offered.
pub spec fn Swap.is_right(self, question: Question) -> Bool {
  @is_earliest(question)
    and allows(question, @dropped, @place.start, @place.show.plays)
    and @gap.describes(without(question, @dropped), @place.start, @place.show.plays)
}

// The earliest start comes first, then the fewest songs moved, then the song that was due latest.
spec fn Swap.beats(self, start: Int, moved: Int, due: Int) -> Bool {
  if @place.start != start { return @place.start < start }
  if @moved != moved { @moved < moved } else { @dropped.start > due }
}

spec fn are_best_first(offered: [Swap]) -> Bool {
  every later, swap in offered {
    every earlier in 0..later {
      offered[earlier].beats(swap.place.start, swap.moved, swap.dropped.start)
    }
  }
}

// Whether any place that dropping this song would find before `until` is worse than the third
// that's offered.
spec fn is_outdone(offered: [Swap], question: Question, until: Time, play: Play) -> Bool {
  rest = without(question, play)
  every start: Time, after: List<Play> {
    if start < until and rest.allows(start, after) {
      offered.size == 3 and offered[2].beats(start, rest.moves(start, after), play.start)
    }
  }
}

spec fn is_considered(offered: [Swap], question: Question, until: Time, play: Play) -> Bool {
  (any swap in offered { swap.dropped == play }) or is_outdone(offered, question, until, play)
}

// The best swaps that start the request before `until`, which is its place without one or else the
// show's end.
pub fn offer(question: Question, until: Time) -> List<Swap> {
  claim every swap in result { swap.is_right(question) and swap.place.start < until }
  claim result.size <= 3 and are_best_first(result)

  // No swap that's left out is better than one that's shown.
  claim every play in question.show.plays {
    if may_drop(question, play) { is_considered(result, question, until, play) }
  }

  var best = List<Swap>()
  suspects = question.suspects()
  for i, dropped in question.show.plays {
    invariant every swap in best { swap.is_found(question) and swap.place.start < until }

    invariant every swap in best {
      every k in i..question.show.plays.size { swap.dropped.start < question.show.plays[k].start }
    }

    // Each song so far is on offer, or its swap is worse than three that are.
    invariant every play in question.show.plays[..i] {
      if may_drop(question, play) { is_considered(best, question, until, play) }
    }

    if not may_drop(question, dropped) { continue }
    swap = contender(question, dropped, best, until, suspects) else continue
    ranked = ranked_in(best, swap)
    prove every play in question.show.plays[..i + 1] {
      if may_drop(question, play) { is_considered(ranked, question, until, play) }
    } by {
      stays_considered(question, until, best, swap, ranked, play)
    }

    best = ranked
  }

  // Closing up has no bearing on the ranking, so it's only done for those that are offered.
  best.map(swap => closed_up(question, swap))
}

fn closed_up(question: Question, swap: Swap) -> Swap {
  proved require swap.is_found(question)
  claim result.dropped == swap.dropped
    and result.place.start == swap.place.start
    and result.moved == swap.moved
  claim result.is_right(question)

  rest = without(question, swap.dropped)
  (show, gap) = gaps.close(rest, swap.dropped, swap.place)
  prove rest.allows(swap.place.start, swap.place.show.plays)
    and gaps.ends_with(rest, swap.dropped, swap.place.start, swap.place.show.plays, show.plays)
  Swap { ..swap, place: Place { start: swap.place.start, show }, gap }
}

// The swap for this song, if it's good enough to join the best of those for earlier songs.
fn contender(
  question: Question,
  dropped: Play,
  best: [Swap],
  until: Time,
  suspects: [Subject],
) -> Swap? {
  proved require question.show.plays.has(dropped) and may_drop(question, dropped) and best.size <= 3
  proved require every swap in best {
    swap.dropped.start < dropped.start and swap.place.start < until
  }

  claim if result is some(swap) {
    swap.dropped == dropped and swap.is_found(question) and swap.place.start < until
  } else {
    is_outdone(best, question, until, dropped)
  }

  rest = without(question, dropped)

  // Once the offer is full, a swap has to beat its last. This song is due later, so a tie will do.
  too_late = if best.get(most_offered - 1) is some(last) {
    last.place.start + Int(rest.moves_at(last.place.start) <= last.moved)
  } else {
    until
  }

  place = try rest.earliest_before(rest.now, too_late, suspects)
  Swap { dropped, moved: rest.moves_at(place.start), place }
}

fn ranked_in(best: [Swap], swap: Swap) -> List<Swap> {
  proved require best.size <= 3 and are_best_first(best)
  proved require every other in best { other.dropped.start < swap.dropped.start }
  claim result.size <= 3 and are_best_first(result) and is_ranked_in(result, best, swap)

  position = best.find_where(
    other => (swap.place.start, swap.moved) <= (other.place.start, other.moved)
  ) else best.size
  var ranked = best[..position] + [swap] + best[position..]
  ranked.truncate(most_offered)
  ranked
}
