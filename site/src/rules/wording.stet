// The limits as the Limits screen words them. The claims about requests count plays with the same
// helpers as the code does, so a slip in one of those would change both. These claims use none of
// them to say what's right, and they shouldn't be tidied up to.
import ./limits { Limit, Limits }
import ./slots { Announcement, Play }

// Whether a play starts in the limit's minutes that end with the second `time`.
spec fn is_in_window(play: Play, limit: Limit, time: Int) -> Bool {
  time - limit.minutes * 60 < play.start <= time
}

// "Same artist. A collaboration counts toward every credited artist."
pub proof fn the_artist_limit(limits: Limits, plays: [Play], key: Text, time: Int) {
  claim limits.on(:artist(key)) == limits.artist
  claim limits.tally(plays, :artist(key), time) == plays.count(
    play => is_in_window(play, limits.artist, time)
      and play.track.artists.any(credited => credited.key == key)
  )
}

// "Same album. A single with no album doesn't count."
pub proof fn the_album_limit(limits: Limits, plays: [Play], key: Text, time: Int) {
  claim limits.on(:album(key)) == limits.album
  claim limits.tally(plays, :album(key), time)
    == plays.count(play => is_in_window(play, limits.album, time) and play.track.album?.key == key)
}

// "Same song. It counts each credited artist's plays of a title, in any version."
pub proof fn the_song_limit(limits: Limits, plays: [Play], stem: Text, key: Text, time: Int) {
  claim limits.on(:song(stem, key)) == limits.song
  claim limits.tally(plays, :song(stem, key), time) == plays.count(
    play => is_in_window(play, limits.song, time)
      and play.track.title.stem == stem
      and play.track.artists.any(credited => credited.key == key)
  )
}

// "Explicit lyrics."
pub proof fn the_explicit_limit(limits: Limits, plays: [Play], time: Int) {
  claim limits.on(:explicit) == limits.explicit
  claim limits.tally(plays, :explicit, time)
    == plays.count(play => is_in_window(play, limits.explicit, time) and play.track.is_explicit)
}

// A play is judged by its song, each of its artists, its album and its lyrics, and by nothing else.
pub proof fn what_a_play_has_to_keep(limits: Limits, play: Play, plays: [Play]) {
  spec track = play.track
  spec time = play.start
  claim limits.are_kept_by(play, plays)
    == (not limits.is_indecent(play)
      and (every artist in track.artists {
        limits.tally(plays, :song(track.title.stem, artist.key), time) <= limits.song.plays
          and limits.tally(plays, :artist(artist.key), time) <= limits.artist.plays
      })
      and (if track.album is some(album) {
        limits.tally(plays, :album(album.key), time) <= limits.album.plays
      })
      and if track.is_explicit {
        limits.tally(plays, :explicit, time) <= limits.explicit.plays
      })
}

// Each thing on air takes up its own length from its start, and not a second more or less.
pub proof fn what_takes_up_the_air(play: Play, announcements: [Announcement]) {
  claim play.end() == play.start + play.track.seconds
  claim every fixed in announcements { fixed.end() == fixed.start + fixed.seconds }
  claim slots.is_clear(announcements, play.start, play.track.seconds)
    == every fixed in announcements {
      max(play.start, fixed.start)
        >= min(play.start + play.track.seconds, fixed.start + fixed.seconds)
    }
}
