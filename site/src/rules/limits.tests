import ./fixtures { at, show_of, track }
import ./names
import ./shows { Show }
import ./tracks

// The rule that the show's last song breaks.
fn last_breaks(show: Show, limits: Limits = usual_limits) -> Rule? {
  limits.broken_by(show.plays[show.plays.size - 1], show.plays)
}

test "a window rolls across the hour, and lets go on the exact second" {
  earlier = [("21:30", track("A", "Ann")), ("21:50", track("B", "Bo+Ann"))]
  expect last_breaks(show_of(earlier + [("22:29:59", track("C", "Ann"))])) == :limit(:artist("ann"))
  expect last_breaks(show_of(earlier + [("22:30:00", track("C", "Ann"))])) is none
}

test "an album counts whoever is on it" {
  show = show_of([
    ("21:00", track("A", "Ann", album: "Sampler")),
    ("21:50", track("B", "Bo", album: "sampler")),
    ("22:50", track("C", "Cy", album: "Sampler")),
  ])
  expect last_breaks(show) == :limit(:album("sampler"))
}

test "a limit of none refuses the first play" {
  show = show_of([("22:30", track("A", "Ann", is_explicit: true))])
  expect last_breaks(show) is none
  none_at_all = Limits { ..usual_limits, explicit: Limit { plays: 0, minutes: 30 } }
  expect last_breaks(show, limits: none_at_all) == :limit(:explicit)
}

fn is_indecent_at(start: Int, from: Str, until: Str) -> Bool {
  limits = Limits { ..usual_limits, clean_hours: CleanHours { from: at(from), until: at(until) } }
  limits.is_indecent(Play { id: 0, track: track("A", "Ann", is_explicit: true), start })
}

test "not one second of an explicit song may be in the clean hours" {
  expect is_indecent_at(at("21:59:59"), "06:00", "22:00")
  expect not is_indecent_at(at("22:00"), "06:00", "22:00")
  expect not is_indecent_at(day + at("05:57"), "06:00", "22:00")
  expect is_indecent_at(day + at("05:57:01"), "06:00", "22:00")
}

test "clean hours can run over midnight, or last all day" {
  expect is_indecent_at(at("01:00"), "23:00", "02:00")
  expect not is_indecent_at(at("12:00"), "23:00", "02:00")
  expect is_indecent_at(at("03:00"), "06:00", "06:00")
}

// These are all different songs, though each has a bracket, a dash or the start of another.
const titles: List<Text> = [
  "Tide", "Tide Pool", "Tide-Pool", "Tide -Pool", "Tide- Pool", "Tide: Pool", "Tide) Pool", "The",
  "潮", "(I Can't) Stop", "(I Can't) Go", "[(I Can't)] Stop", "[(I Can't)] Go", "- Stop", "- Go",
]

const notes: List<Text> = [
  " (Live)", "(Live)", " [Dub]", " \{Dub}", "（Live）", " ［Dub］", " 【Dub】", " (Live", " - Edit",
  " – Edit", " — Edit", " -- Edit", "\u{2009}-\u{2009}Edit",
]

type Title = Int where 0 <= it < titles.size
type Note = Int where 0 <= it < notes.size
type Act = ann | bo | cy
data Recording { notes: List<Note>, lead: Act, guests: List<Act> }

// It's read as a saved track is, since those can have spaces that the form would have tidied.
fn Recording.titled(self, title: Title) -> tracks.Track {
  written = titles[title] + @notes.map(note => copy notes[note]).join("")
  tracks.Track {
    ..track("Untitled", ([@lead] + @guests).map(act => "{act.name}").join("+")),
    title: names.Name.read(written) else panic("the title is blank"),
  }
}

test "a song is a repeat just if it has an artist and a title of one that aired, whatever the notes" (
  first: Recording,
  second: Recording,
  title: Title,
) {
  shares_an_artist =
    ([first.lead] + first.guests).any(act => act == second.lead or second.guests.has(act))
  for other in 0..titles.size {
    show = show_of([("21:00", first.titled(title)), ("21:03", second.titled(other))])
    expect (last_breaks(show) is not none) == (shares_an_artist and other == title)
  }
}
