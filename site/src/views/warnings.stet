// What could make any answer wrong, and so is said on every screen.
import ../rules/times { to_the_minute }
import ../state/losses { Part }
import ../state/studio

pub view Warnings() {
  if not losses.parts.is_empty() {
    <div class="losses alert warning" role="alert">
      <div>
        for part in losses.parts { <p>{notice(part)}</p> }
      </div>
      <button class="small" aria-label="Dismiss this notice" on.click={losses.dismiss()}>
        "Dismiss"
      </button>
    </div>
  }
  if studio.is_live and studio.now != studio.device_clock {
    <p class="clock-warning alert danger" role="status">
      "This device's clock reads {to_the_minute(studio.device_clock)}, and the show's doesn't, so the news and the clean hours may be at the wrong times. Start a new show to put that right."
    </p>
  }
}

table notice(part: Part) -> Str {
  :show    => "The saved show couldn't be read, so the sample show stands in."
  :library => "The saved library couldn't be read, so the sample's library stands in."
  :limits  => "The saved limits couldn't be read, so the example limits stand in."
}
