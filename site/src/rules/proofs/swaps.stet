part of swaps

// Whether `ranked` is the best three of those that were offered and one more.
spec fn is_ranked_in(ranked: [Swap], best: [Swap], swap: Swap) -> Bool {
  (every other in ranked { other == swap or best.has(other) })
    and is_placed(ranked, swap)
    and (every other in best { is_placed(ranked, other) })
    and if best.size == 3 {
      ranked.size == 3
        and (ranked[2] == best[2]
          or ranked[2].beats(best[2].place.start, best[2].moved, best[2].dropped.start))
    }
}

spec fn is_placed(ranked: [Swap], swap: Swap) -> Bool {
  ranked.has(swap)
    or (ranked.size == 3 and ranked[2].beats(swap.place.start, swap.moved, swap.dropped.start))
}

// A swap that's pushed out of the offer is worse than the three that are left.
proof fn stays_considered(
  question: Question,
  until: Time,
  best: [Swap],
  swap: Swap,
  ranked: [Swap],
  play: Play,
) {
  require is_ranked_in(ranked, best, swap), swap.is_found(question)
  require every other in best { other.is_found(question) }
  require play == swap.dropped or is_considered(best, question, until, play)
  claim is_considered(ranked, question, until, play)
}

pub proof fn one_song_goes(question: Question, dropped: Play) {
  require question.show.plays.has(dropped)
  claim without(question, dropped).show.plays.size == question.show.plays.size - 1

  spec plays = question.show.plays
  if plays.find(dropped) is some(at) {
    prove plays[..at].filter(play => play.id != dropped.id) == plays[..at]
    prove plays[at + 1..].filter(play => play.id != dropped.id) == plays[at + 1..]
  }
}
