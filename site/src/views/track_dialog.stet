// The form for adding a track to the library, or correcting one.
import text_search
import widgets/combobox { Option }
import widgets/dialog
import ../rules/credits { Credits }
import ../rules/entries { Entry }
import ../rules/searches
import ../rules/tracks { Track }
import ../state/editing
import ../state/shelf
import ../words

// `original` is the track to correct, as it was when the form opened, or none for a new one.
pub view TrackDialog(initial: Entry, original: Track?, on.save: Track, on.close) {
  var entry = initial
  var problem = ""

  fn save() {
    track = @entry.to_track(original?.id else 0) catch mistake {
      @problem = mistake.advice
      return
    }

    if shelf.library.twin_of(track) is some(twin) and twin.id != original?.id {
      @problem = "The library already has that version. Give this one another name."
      return
    }

    was = original else return on.save(shelf.add(track))
    if shelf.library.track(was.id) != was {
      @problem = "Another tab has changed or deleted this track. Cancel, and open it again."
      return
    }

    editing.correct(was, track) catch refusal {
      @problem = "It's in the queue, and can't be that long. {words.why_refused(refusal)}"
      return
    }

    on.save(track)
  }

  live title = if original is none { "Add a track" } else { "Edit the track" }

  // A click outside doesn't close it, since that would lose what has been typed.
  <dialog.AlertDialog aria-label={@title} on.close={on.close()}>
    <form on.submit={save()} on.input={@problem = ""}>
      <h2>{@title}</h2>
      <label>"Title" <input autofocus autocomplete="off" value={edit @entry.title}/></label>
      <Artists names={edit @entry.artists} title={@entry.title} version={@entry.version}/>
      <label>
        "Album"
        <input autocomplete="off" value={edit @entry.album}/>
        <small>"Leave it blank for a single. Albums with the same name count as one."</small>
      </label>
      <div class="side-by-side">
        <label>
          "Version" <input autocomplete="off" placeholder="Radio edit" value={edit @entry.version}/>
        </label>
        <label>
          "Length" <input autocomplete="off" placeholder="3:45" value={edit @entry.length}/>
        </label>
      </div>
      <label>
        <input type="checkbox" checked={edit @entry.is_explicit}/>"It has explicit lyrics"
      </label>
      if not @problem.is_empty() { <p class="alert danger" role="alert">{@problem}</p> }
      <footer>
        <button type="button" on.click={on.close()}>"Cancel"</button>
        <button class="primary">"Save"</button>
      </footer>
    </form>
  </dialog.AlertDialog>
}

view Artists(edit names: List<Text>, title: Str, version: Str) {
  var typed = ""

  live known = searches.artists(shelf.library, @typed, 6).map(name => copy name.written)

  // What's still being typed is saved too, so it can't wait for its comma to be warned of.
  live doubtful = credits.doubtful(Credits.of(title, version, @names + [@typed]).artists)

  <div class="field">
    <label for="artists">"Artists"</label>
    <combobox.MultiSelect
      id="artists"
      allows_custom={true}
      no_options=""
      chosen={@names.map(name => option(name))}
      options={suggestions(@typed.trim(), @known)}
      on.search={@typed = value}
      on.change={@names = Set.of(value.map(it => copy it.label)).keys()}
    >
      view row(offered) {
        <span>
          {offered.label} if not @known.has(offered.label) { <small>" (as typed)"</small> }
        </span>
      }
    </combobox.MultiSelect>
    for name in @doubtful key name.key {
      <small class="warning">
        "{words.counts_as_one(name)} If it's several, enter them one at a time."
      </small>
    }
    if @doubtful.is_empty() {
      <small>"Put a comma after each. The song counts toward all of them."</small>
    }
  </div>
}

// Enter takes a MultiSelect's first option, so that has to be what was typed. As after a comma, it
// has the library's capitals. Its value is no name's, since the list leaves out a chosen value.
fn suggestions(typed: Str, known: [Text]) -> List<Option> {
  if known.is_empty() { return [] }
  own = known.first_where(name => text_search.equals_no_case(name, typed)) else typed
  [Option { value: "", label: own }] + known.filter(name => name != own).map(name => option(name))
}

fn option(name: Str) -> Option { Option { value: name, label: name } }
