// The show that's going out, which is saved in the browser.
import json { Json }
import storage
import ../rules/shows { Show }
import ../sample/sample

data Session { show: Show }
Session is Json

live store = storage.slot("session", Session { show: sample.show(sample.library()) })

pub live show = @store.value.show
pub live now = sample.now()
