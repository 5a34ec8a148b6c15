// A correction or a logged song can push a kept song later, or make it longer. The song then has to
// stay off the announcements of the show that it was queued in, and out of this show.
part of edits

// Whether each kept song that was clear of its own show's announcements still is.
spec fn spares_own_announcements(show: Show, after: [Play]) -> Bool {
  every was in show.plays {
    every play in after {
      if play.id == was.id
          and was.end() <= show.start
          and slots.is_clear(was.own_announcements, was.start, was.track.seconds) {
        slots.is_clear(was.own_announcements, play.start, play.track.seconds)
      }
    }
  }
}

// `after` is the show as the edit would leave it. If that breaks both rules, the refusal names the
// announcement.
fn check_kept_songs(show: Show, now: Time, after: Show) fails Refusal {
  spec stays_off_announcements = every play in after.plays {
    slots.is_clear(play.own_announcements, play.start, play.track.seconds)
      or any was in show.plays {
        was.id == play.id and was.start == play.start and was.end() >= play.end()
      }
  }

  spec stays_out_of_show = every was in show.plays {
    every play in after.plays {
      if play.id == was.id and was.start > now and was.end() <= show.start {
        play.end() <= show.start
      }
    }
  }

  claim succeeds == (stays_off_announcements and stays_out_of_show)

  if pushed_over(show, after) is some(fixed) { fail Refusal.kept_runs_into(fixed) }
  if is_pushed_in(show, now, after) { fail Refusal.kept_overruns }
}

// The first announcement that a kept song would be pushed over. An edit isn't refused for a song
// that it has neither moved nor lengthened.
fn pushed_over(show: Show, after: Show) -> Announcement? {
  for play in after.plays {
    fixed = play.own_announcements.first_where(
      it => times.overlap(play.start, play.end(), it.start, it.end())
    ) else continue
    was = show.play(play.id) else return fixed
    if play.start != was.start or play.end() > was.end() { return fixed }
  }

  none
}

// Whether a kept song would be pushed into this show.
fn is_pushed_in(show: Show, now: Time, after: Show) -> Bool {
  show.plays.any(
    was => show.is_kept(was, now)
      and after.play(was.id) is some(play)
      and not show.starts_after(play)
  )
}
