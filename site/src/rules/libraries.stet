// The tracks that the station has.
import json { Json }
import ./tracks { Song, Subject, Track }

pub type Library { pub readonly tracks: List<Track> = [], pub readonly next_id: Int = 1 }
  // A correction finds its track by the id. Ids rise, so no two tracks share one.
  claim every i in 1..@tracks.size { @tracks[i - 1].id < @tracks[i].id }
  claim every track in @tracks { track.id < @next_id }
  // Nor is one used again, since a form or the desk may still have the track that had it.
  claim every method { @next_id >= old @next_id }

pub Library is Json

pub fn Library.new() -> Library { Library {} }

pub fn Library.track(self, id: Int) -> Track? {
  claim every track in @tracks { (result == track) == (track.id == id) }

  @tracks.first_where(track => track.id == id)
}

// The track that's the same version of the same song as this one.
pub fn Library.twin_of(self, track: Track) -> Track? {
  @tracks.first_where(other => other.is_same_version_as(track))
}

// Adds a track under an id of its own, and returns it with that id.
pub fn Library.add(edit self, track: Track) -> Track {
  claim result == Track { ..track, id: old @next_id } and @tracks == old @tracks + [result]

  added = Track { ..track, id: @next_id }
  @tracks.push(added)
  @next_id += 1
  added
}

// Replaces the track that has this one's id.
pub fn Library.correct(edit self, track: Track) {
  claim @tracks == (old @tracks).map(other => if other.id == track.id { track } else { other })

  if edit @tracks.first_where(other => other.id == track.id) is some(found) { found = copy track }
}

pub fn Library.remove(edit self, id: Int) {
  claim every track in old @tracks { @tracks.has(track) == (track.id != id) }

  // The type's claim is about neighbors, so that it's quick to check as a library is read. Removing
  // a track makes new neighbors, so this needs it of every pair.
  prove every later in 0..@tracks.size {
    every earlier in 0..later { @tracks[earlier].id < @tracks[later].id }
  }

  @tracks.retain(track => track.id != id)
}

pub fn Library.clear(edit self) { @tracks.clear() }

// `positions` says where each added track was in the list that it came from. `differing` has the
// tracks that were left out, though the library's version isn't what they say.
pub data Import { added: List<Track> = [], positions: List<Size> = [], differing: List<Track> = [] }

// Whether every limit would count a play of `kept` if it would count one of `track`, and they're
// the same length and equally explicit.
spec fn stands_for(kept: Track, track: Track) -> Bool {
  kept.seconds == track.seconds
    and kept.is_explicit == track.is_explicit
    and every subject: Subject {
      if track.counts_toward(subject) { kept.counts_toward(subject) }
    }
}

// Adds the versions that it doesn't have yet.
pub fn Library.add_new(edit self, tracks: [Track]) -> Import {
  claim @tracks == old @tracks + result.added

  // No artist, album, length or explicit mark is dropped without a word.
  claim every track in tracks {
    result.differing.has(track) or any kept in @tracks { stands_for(kept, track) }
  }

  // Each goes in whole, with all its artists, unless the library has that version.
  claim every track in tracks {
    @twin_of(track) is not none
      or any added in result.added { added == Track { ..track, id: added.id } }
  }

  claim result.positions.size == result.added.size and every i, added in result.added {
    tracks.get(result.positions[i]) is some(track) and added == Track { ..track, id: added.id }
  }

  // It only reports a track that the library has a version of.
  claim every track in result.differing { tracks.has(track) and @twin_of(track) is not none }

  // A sheet may have tens of thousands of rows, so each is only compared with its own song.
  var versions = Map<Song, List<Track>>()
  for track in @tracks { versions.get_or_insert(track.song(), []).push(track) }

  var added = List<Track>(), positions = List<Size>(), differing = List<Track>()
  for i, track in tracks {
    invariant every done in tracks[..i] {
      differing.has(done) or any kept in @tracks { stands_for(kept, done) }
    }

    invariant every done in tracks[..i] {
      (any kept in @tracks { kept.is_same_version_as(done) })
        or any kept in added { kept == Track { ..done, id: kept.id } }
    }

    invariant every _, known in versions {
      every kept in known { @tracks.has(kept) }
    }

    edit known = versions.get_or_insert(track.song(), [])
    if known.first_where(other => other.is_same_version_as(track)) is some(twin) {
      if differs(track, twin) { differing.push(track) }
      continue
    }

    kept = @add(track)
    known.push(kept)
    added.push(kept)
    positions.push(i)
  }

  Import { added, positions, differing }
}

// A sheet with no album column, or only the first artist, says nothing against the library.
fn differs(track: Track, twin: Track) -> Bool {
  track.seconds != twin.seconds
    or track.is_explicit != twin.is_explicit
    or track.subjects().any(subject => not twin.counts_toward(subject))
}

pub fn Library.versions(self, song: Song) -> List<Track> {
  @tracks.filter(track => track.song() == song)
}
