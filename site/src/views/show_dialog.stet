// The form that starts a real show, on the device's clock.
import icons { Icon }
import time { TimeOfDay }
import widgets/dialog
import ../rules/planning { Format, MinutesPast, Spot }
import ../rules/sessions { Handover }
import ../rules/times { hour, length_text, minute, read_length }
import ../state/station
import ../state/studio

// An hourly announcement as it's typed. By its id, its row goes when it does, so that the page
// drops the rest of a double-click on Remove.
data SpotEntry {
  key id: Int,
  name: Text = "",
  minutes_past: MinutesPast = 30,
  length: Text = "0:30",
}

data Mistake { advice: Text }

const half_hour = 30 * minute
const most_half_hours = 12

pub view ShowDialog(on.close) {
  var name = copy station.format.name
  var start: TimeOfDay? = times.to_field(suggested_start())
  var seconds: Int = station.format.seconds
  var news_length = length_text(station.format.news_seconds)
  var spots = List.filled_by(station.format.spots.size, id => {
    spot = station.format.spots[id]
    SpotEntry {
      id,
      name: spot.name,
      minutes_past: spot.minutes_past,
      length: length_text(spot.seconds),
    }
  })

  var problem = ""

  live handover = if @start is some(of_day) {
    studio.handover(@seconds, times.from_field(of_day))
  } else {
    none
  }

  fn begin() fails Mistake {
    of_day = @start else fail Mistake { advice: "Say when the show starts." }
    format = Format {
      name: if @name.is_blank() { "My show" } else { @name.trim() },
      seconds: @seconds,
      news_seconds: length_of("News", @news_length),
      spots: @spots.map(entry => spot_from(entry)),
    }

    studio.go_live(format, times.from_field(of_day)) catch refusal {
      fail Mistake { advice: refusal.advice }
    }

    station.set_format(format)
    on.close()
  }

  <dialog.AlertDialog aria-label="Start a show" on.close={on.close()}>
    <form on.submit={begin() catch mistake { @problem = mistake.advice }} on.input={@problem = ""}>
      <h2>"Start a show"</h2>
      <p class="muted">
        if studio.is_live {
          "It replaces this show, but keeps the queued songs that end by its start. Those and the last 24 hours' songs count toward the limits."
        } else {
          "It replaces the sample, and runs on this device's clock."
        }
      </p>
      <label>
        "Name" <input autofocus autocomplete="off" placeholder="My show" value={edit @name}/>
      </label>
      <div class="side-by-side">
        <label>"Starts at" <input type="time" value={edit @start}/></label>
        <label>
          "Runs for"
          <select value={edit @seconds}>
            for count in 1..=most_half_hours {
              <option value={count * half_hour}>{times.in_words(count * half_hour)}</option>
            }
          </select>
        </label>
      </div>
      if @handover is some(songs) {
        <p class="handover" role="status">{handover_text(songs)}</p>
      }
      <Announcements news_length={edit @news_length} spots={edit @spots}/>
      if not @problem.is_empty() { <p class="alert danger" role="alert">{@problem}</p> }
      <footer>
        <button type="button" on.click={on.close()}>"Cancel"</button>
        <button class="primary">"Start"</button>
      </footer>
    </form>
  </dialog.AlertDialog>
}

view Announcements(edit news_length: Text, edit spots: List<SpotEntry>) {
  <div class="field" role="group" aria-label="Fixed announcements">
    <div class="spot heading" aria-hidden="true">
      <span>"Every hour"</span><span>"Minutes past"</span><span>"Length"</span>
    </div>
    <div class="spot">
      <b>"News"</b>
      <span>"On the hour"</span>
      <input aria-label="Length of the news" value={edit @news_length}/>
    </div>
    for i, spot in @spots key spot.id {
      <div class="spot">
        <input
          aria-label="Announcement {i + 1}: name"
          placeholder="Weather"
          value={edit @spots[i].name}
        />
        <input
          aria-label="Announcement {i + 1}: minutes past"
          inputmode="numeric"
          value={edit @spots[i].minutes_past}
        />
        <input aria-label="Announcement {i + 1}: length" value={edit @spots[i].length}/>
        <button
          type="button"
          class="ghost icon small"
          aria-label="Remove announcement {i + 1}"
          on.click={_ = @spots.remove(i)}
        >
          <Icon name={icons.x}/>
        </button>
      </div>
    }
    <button
      type="button"
      class="link add"
      on.click={@spots.push(SpotEntry { id: (@spots.last()?.id else 0) + 1 })}
    >
      "Add an announcement"
    </button>
  </div>
}

fn handover_text(songs: Handover) -> Text {
  match (songs.kept, songs.dropped) {
    (0, 0) => "Nothing is queued, so no song is kept or dropped."
    (0, dropped) => "{queued_songs_are(dropped)} dropped and none kept."
    (kept, 0) => "{queued_songs_are(kept)} kept and none dropped."
    (kept, dropped) => "{queued_songs_are(kept)} kept and {dropped} dropped."
  }
}

fn queued_songs_are(count: Int) -> Text { count.with_noun("queued song is", "queued songs are") }

// The hour that has begun, or the next one if it's nearly here.
fn suggested_start() -> Int {
  ((studio.wall_clock() + 15 * minute) / hour * hour) % times.day
}

fn spot_from(entry: SpotEntry) -> Spot fails Mistake {
  name = entry.name.trim()
  if name.is_empty() { fail Mistake { advice: "Give each announcement a name." } }
  Spot { name, minutes_past: entry.minutes_past, seconds: length_of(name, entry.length) }
}

fn length_of(name: Str, text: Str) -> times.Length fails Mistake {
  read_length(text)
    else fail Mistake { advice: "Give the length of {name} in minutes and seconds, as in 3:00." }
}
