// Asks which song it is, which version, and whether the queue can move.
import widgets/combobox
import ../rules/advice
import ../rules/entries { Entry }
import ../rules/searches
import ../rules/times { length_text }
import ../rules/tracks { Track }
import ../state/desk
import ../state/shelf
import ../words
import ./parts { ExplicitMark, tone }
import ./track_dialog { TrackDialog }

const most_suggestions = 8

pub view RequestForm() {
  var adding: Entry? = none

  live matches = searches.songs(shelf.library, desk.typed, most_suggestions)

  <section class="panel request" aria-labelledby="request-heading">
    <h2 id="request-heading">"The request"</h2>
    <div class="question">
      <div class="asking">
        <label for="song">"Which song?"</label>
        <button class="link" on.click={@adding = starting_point()}>
          if desk.track is none { "Add a new song" } else { "Add another version" }
        </button>
      </div>
      <combobox.Combobox
        id="song"
        placeholder="Title, artist or album"
        mode={:auto_highlight}
        text={desk.typed}
        options={@matches}
        no_options="That isn't in the library."
        on.input={desk.search(value)}
        on.pick={desk.choose(value)}
      >
        view row(track) {
          <span class="suggestion"><b>"{track.title}"</b> <small>{track.credit()}</small></span>
        }
      </combobox.Combobox>
    </div>
    if desk.track is some(chosen) {
      <fieldset class="question">
        <legend>"Which version?"</legend>
        for track in shelf.library.versions(chosen.song()) {
          <Version track={track} is_chosen={track.id == chosen.id}/>
        }
      </fieldset>
    }
    <fieldset class="question">
      <legend>"Can the queue move?"</legend>
      <div class="pair">
        <QueueChoice can_move={true} title="Yes" detail="Songs can shift"/>
        <QueueChoice can_move={false} title="No" detail="Open time only"/>
      </div>
    </fieldset>
    if @adding is some(entry) {
      <TrackDialog
        initial={entry}
        original={none}
        on.close={@adding = none}
        on.save={
          desk.choose(value)
          @adding = none
        }
      />
    }
  </section>
}

// Whatever is already known of a track that isn't in the library yet.
fn starting_point() -> Entry {
  track = desk.track else return Entry { title: desk.typed }
  Entry { ..Entry.of(track), version: "", length: "" }
}

// Each version has its own answer beside it, since a radio edit often fits where another can't.
view Version(track: Track, is_chosen: Bool) {
  live verdict = if is_chosen and desk.verdict is some(known) {
    known
  } else {
    advice.verdict(desk.question_about(track, desk.can_move_queue))
  }

  <label class="choice version">
    <input
      type="radio"
      name="version"
      aria-label={track.version}
      checked={is_chosen}
      on.change={desk.choose(track)}
    />
    <span>
      <b>{track.version}</b>
      <ExplicitMark track={track}/>
      <small>"{length_text(track.seconds)} · {track.credit()}"</small>
    </span>
    <span class="pill {tone(@verdict)}">{words.summary(@verdict)}</span>
  </label>
}

view QueueChoice(can_move: Bool, title: Str, detail: Str) {
  <label class="choice">
    <input
      type="radio"
      name="queue"
      aria-label="{title}: {detail}"
      checked={desk.can_move_queue == can_move}
      on.change={desk.set_can_move_queue(can_move)}
    />
    <span><b>{title}</b><small>{detail}</small></span>
  </label>
}
