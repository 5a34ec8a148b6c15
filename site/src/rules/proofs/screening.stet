part of requests

// When the request, or the pushed song before this one, ends.
spec fn Question.free_before(self, start: Time, position: Size, pushed: [Int], k: Int) -> Int {
  if k == 0 {
    start + @request.track.seconds
  } else {
    pushed[k - 1] + @show.plays[position + k - 1].track.seconds
  }
}

// Whether each of these songs is in the way of the one before, and has the first start after it.
spec fn Question.are_pushed(self, start: Time, position: Size, pushed: [Int]) -> Bool {
  position + pushed.size <= @show.plays.size and every k, later in pushed {
    play = @show.plays[position + k]
    free = @free_before(start, position, pushed, k)
    play.start < free and slots.is_first_clear(@show.announcements, free, play.track.seconds, later)
  }
}

spec fn Question.is_push(self, push: Push) -> Bool {
  push.position == @show.position_at(push.start)
    and @are_pushed(push.start, push.position, push.pushed)
    and if @show.plays.get(push.position + push.pushed.size) is some(next) {
      next.start >= @free_before(push.start, push.position, push.pushed, push.pushed.size)
    }
}

spec fn Question.start_after(self, push: Push, i: Int) -> Int {
  k = i - push.position
  if 0 <= k < push.pushed.size { push.pushed[k] } else { @show.plays[i].start }
}

// Whether `after` has the request and every song just where the push says.
spec fn Question.is_after(self, push: Push, after: [Play]) -> Bool {
  after.size == @show.plays.size + 1
    and push.position <= @show.plays.size
    and after[push.position] == @play(push.start)
    and every i, was in @show.plays {
      play = after[shifted(i, push.position)]
      play.track == was.track and play.start == @start_after(push, i)
    }
}

proof fn push_is_the_layout(question: Question, push: Push, after: List<Play>) {
  require question.is_push(push), question.allows(push.start, after)
  claim question.is_after(push, after)

  allowed_start_is_free(question, push.start, after)
  start_is_kept(question, push.start, after)
  prove every i in push.position..question.show.plays.size {
    after[i + 1].start == question.start_after(push, i)
  }
}

proof fn pushed_songs_are_the_moved(
  question: Question,
  push: Push,
  after: List<Play>,
  count: Size,
) {
  require question.is_push(push), question.is_after(push, after), count <= question.show.plays.size
  claim range_list(0, count)
      .count(i => after[shifted(i, push.position)].start != question.show.plays[i].start)
    == min(max(count - push.position, 0), push.pushed.size)

  if count > 0 { pushed_songs_are_the_moved(question, push, after, count - 1) }
}

spec fn Question.are_rivals(self, subject: Subject, rivals: [Rival]) -> Bool {
  every k, rival in rivals {
    rival.index < @show.plays.size
      and (k == 0 or rivals[k - 1].index < rival.index)
      and @show.plays[rival.index].start == rival.start
      and @show.plays[rival.index].track.counts_toward(subject)
      and rival.most
        == max(@limits.on(subject).plays, @limits.tally(@show.plays, subject, rival.start))
  }
}

spec fn Question.is_watch(self, watch: Watch) -> Bool {
  watch.limit == @limits.on(watch.subject)
    and watch.is_requested == @request.track.counts_toward(watch.subject)
    and @are_rivals(watch.subject, watch.rivals)
}

// A watch counts nothing that the limit wouldn't. This is for its first `count` rivals, which are
// among the first `size` songs of `after`.
proof fn rivals_count(
  question: Question,
  watch: Watch,
  push: Push,
  after: List<Play>,
  time: Int,
  count: Size,
  size: Size,
) {
  require question.is_watch(watch), question.is_after(push, after)
  require count <= watch.rivals.size, size <= after.size
  require count == 0 or shifted(watch.rivals[count - 1].index, push.position) < size

  spec since = time - watch.limit.window()
  claim watch.rivals[..count].count(rival => since < push.start_of(rival) <= time)
      + Int(push.position < size and watch.is_requested and since < push.start <= time)
    <= after[..size].count(play => question.limits.counts(play, watch.subject, time))

  if size > 0 {
    if count > 0 and shifted(watch.rivals[count - 1].index, push.position) == size - 1 {
      rivals_count(question, watch, push, after, time, count - 1, size - 1)
    } else {
      rivals_count(question, watch, push, after, time, count, size - 1)
    }
  }
}

proof fn good_place_has_no_culprit(
  question: Question,
  watch: Watch,
  push: Push,
  after: List<Play>,
) {
  require question.is_watch(watch), question.is_push(push), question.allows(push.start, after)
  claim watch.culprit(push) is none

  push_is_the_layout(question, push, after)
  prove every time: Int {
    watch.tally(push, time) <= question.limits.tally(after, watch.subject, time)
  } by {
    rivals_count(question, watch, push, after, time, watch.rivals.size, after.size)
  }

  prove every rival in watch.rivals { watch.tally(push, push.start_of(rival)) <= rival.most }
}
