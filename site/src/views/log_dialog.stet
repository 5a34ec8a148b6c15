// Records a song that aired without the page knowing, so that the limits count it.
import time { TimeOfDay }
import widgets/combobox
import widgets/dialog
import ../rules/searches
import ../rules/times { length_text }
import ../rules/tracks { Track }
import ../state/editing
import ../state/shelf
import ../state/studio
import ../words

pub view LogDialog(on.close) {
  var typed = ""
  var chosen_id: Int? = none
  var start: TimeOfDay? = none
  var problem = ""

  live matches =
    searches.songs(shelf.library, @typed, 6).flat_map(track => shelf.library.versions(track.song()))

  fn save() {
    chosen = if @chosen_id is some(id) { shelf.library.track(id) } else { none }
    (some(track), some(of_day)) = (chosen, @start) else {
      @problem = "Pick a track from the list, and say when it started."
      return
    }

    editing.try_to_apply(
      :log(track, times.latest(times.from_field(of_day), studio.now))
    ) catch refusal {
      @problem = words.why_refused(refusal)
      return
    }

    on.close()
  }

  <dialog.Dialog aria-label="Log a song" on.close={on.close()}>
    <form on.submit={save()} on.input={@problem = ""}>
      <h2>"Log a song that has aired"</h2>
      <div class="field">
        <label for="aired-track">"Track"</label>
        <combobox.Combobox
          id="aired-track"
          autofocus
          mode={:auto_highlight}
          text={@typed}
          options={@matches}
          no_options="Add it to the library first."
          on.input={(@typed, @chosen_id) = (value, none)}
          on.pick={(@typed, @chosen_id) = (name_of(value), value.id)}
        >
          view row(track) {
            "{name_of(track)} · {track.credit()} · {length_text(track.seconds)}"
          }
        </combobox.Combobox>
      </div>
      <label>
        "Started at"
        <input type="time" step="1" aria-label="Started at" value={edit @start}/>
        <small>"Any time in the last 24 hours, including the show before this one."</small>
      </label>
      if not @problem.is_empty() { <p class="alert danger" role="alert">{@problem}</p> }
      <footer>
        <button type="button" on.click={on.close()}>"Cancel"</button>
        <button class="primary">"Log it"</button>
      </footer>
    </form>
  </dialog.Dialog>
}

fn name_of(track: Track) -> Text { "{track.title} ({track.version})" }
