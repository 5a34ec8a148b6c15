// The requests that were passed on, which wait here for the next DJ.
import browser
import icons { Icon }
import widgets/toasts
import ../rules/requests { Request }
import ../state/desk
import ../state/shelf
import ../state/studio
import ../words
import ../rules/tracks

pub view PassedOn() {
  if studio.passed.is_empty() { return }
  <section class="panel whole-row passed" aria-labelledby="passed-heading">
    <header>
      <h2 id="passed-heading">"Passed on"</h2>
      <button class="ghost small" on.click={copy_note()}>
        <Icon name={icons.copy_icon}/>"Copy as a note"
      </button>
    </header>
    <ul tabindex="-1">
      // A row goes with its request, so that the page drops the rest of a double-click.
      for request in studio.passed key (request.track.song(), request.listener) {
        <PassedRow request={request}/>
      }
    </ul>
  </section>
}

view PassedRow(request: Request) {
  fn check_again(track: tracks.Track) {
    desk.reopen(track, request.listener else "")
    Window.focus("song")
  }

  <li>
    <span>{words.note(request)}</span>
    if shelf.library.twin_of(request.track) is some(track) {
      <button class="small" aria-label="Check {track.title} again" on.click={check_again(track)}>
        "Check again"
      </button>
    }
    <button
      class="ghost icon small"
      aria-label="Forget {request.track.title}"
      data-tip="Forget"
      on.click={studio.forget_passed(request)}
    >
      <Icon name={icons.x}/>
    </button>
  </li>
}

action copy_note() {
  skip if running

  lines = studio.passed.map(request => "- {words.note(request)}")
  if await Clipboard.write("Requests passed on:\n{lines.join("\n")}") {
    toasts.show("Copied.", kind: :success)
  } else {
    toasts.show("This browser wouldn't copy it.", kind: :error)
  }
}
