// The station's library, which is saved in the browser.
import storage
import ../sample/sample

live store = storage.slot("library", sample.library())

pub live library = @store.value
