// Short ways to write the values that the rules' tests need.
import ./names { Name }
import ./times { Length }
import ./tracks { Track }

pub fn name(text: Str) -> Name { Name.of(text) else panic("the name is blank") }

// Several artists are written as "Ann+Bo".
pub fn track(
  title: Str,
  artists: Str,
  seconds: Length = 180,
  album: Str = "",
  is_explicit: Bool = false,
) -> Track {
  Track {
    id: 0,
    title: name(title),
    version: "",
    artists: artists.split('+').list().map(artist => name(artist)),
    album: Name.of(album),
    seconds,
    is_explicit,
  }
}
