// Sentences that no test of the page comes across.
import ./rules/fixtures { ask, at, track }

// The example limits' clean hours begin at 06:00.
fn explained(obstacle: requests.Obstacle) -> Text {
  question = ask(track("R", "Ray"), "21:00", [])
  explanation(Reason { obstacle, starts: [at("21:00")] }, question)
}

test "a song that would be pushed into the clean hours may be partly in them already" {
  song = track("Tide", "Ann", is_explicit: true)
  expect explained(:endangers(Play { id: 0, track: song, start: at("05:57") }, :clean_hours))
    == "“Tide”, queued for 05:57, would then be explicit in the clean hours."
  expect explained(:endangers(Play { id: 0, track: song, start: at("05:58") }, :clean_hours))
    == "“Tide”, queued for 05:58, would then run further into the clean hours."
}
