// The station's library, which is saved in the browser.
import storage
import ../rules/libraries { Import }
import ../rules/tracks { Track }
import ../sample/sample
import ./losses
import ./studio

// Another tab may have corrected a track that only Undo still has a play of.
live slot = storage.slot("library", sample.library(), on.outside_change: studio.forget_history())
live store = losses.reported(:library, @slot)

pub live library = @store.value

// Returns the track with the id that it was given.
pub fn add(track: Track) -> Track { @store.change(it => it.add(track)) }

pub fn correct(track: Track) { @store.change(it => it.correct(track)) }

pub fn add_new(tracks: [Track]) -> Import { @store.change(it => it.add_new(tracks)) }

pub fn remove(id: Int) { @store.change(it => it.remove(id)) }

pub fn clear() { @store.change(it => it.clear()) }
