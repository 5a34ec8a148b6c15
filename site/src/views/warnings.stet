// What could make any answer wrong, and so is said on every screen.
import ../state/losses { Part }

pub view Warnings() {
  if not losses.parts.is_empty() {
    <div class="losses alert warning" role="alert">
      <div>
        for part in losses.parts { <p>{notice(part)}</p> }
      </div>
      <button class="small" aria-label="Dismiss this notice" on.click={losses.dismiss()}>
        "Dismiss"
      </button>
    </div>
  }
}

table notice(part: Part) -> Str {
  :show    => "The saved show couldn't be read, so the sample show stands in."
  :library => "The saved library couldn't be read, so the sample's library stands in."
  :limits  => "The saved limits couldn't be read, so the example limits stand in."
}
