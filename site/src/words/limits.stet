// What a limit is on, and how a song stands with it.
part of words

// The name of a subject that this track counts toward.
pub fn subject_name(track: Track, subject: Subject) -> Text {
  match subject {
    :song(_, key) => "this song{by_whom(track, key)}"
    :artist(key) => track.artists.first_where(artist => artist.key == key)?.written else key
    :album(key) => "the album {track.album?.written else key}"
    :explicit => "explicit lyrics"
  }
}

// A collaboration has a song limit for each of its artists, which this tells apart.
pub fn by_whom(track: Track, key: Str) -> Text {
  if track.artists.size == 1 { "" } else { " by {subject_name(track, :artist(key))}" }
}

pub fn limit_text(limit: Limit) -> Text {
  if limit.plays == 0 { return "none at all" }
  "{limit.plays} in {limit.minutes.with_noun("minute", "minutes")}"
}

// How a song stands with a rule that it breaks, as in "over the limit for Ann (2 in 60 minutes)".
pub fn breach(track: Track, rule: Rule, limits: Limits) -> Text {
  match rule {
    :limit(subject) =>
      "over the limit for {subject_name(track, subject)} ({limit_text(limits.on(subject))})"
    :clean_hours => "explicit in the clean hours"
  }
}
