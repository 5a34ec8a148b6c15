// The station's limits. A change applies at once, so its effect shows in the running order.
import widgets/dialog
import ../rules/limits { Allowance, CleanHours, Limit, Minutes, usual_limits }
import ../rules/times
import ../state/station

pub view LimitsPanel() {
  live current = station.limits

  <section class="panel limits" aria-labelledby="limits-heading">
    <header>
      <h2 id="limits-heading">"Your station's limits"</h2>
      <button class="ghost small" disabled={@current == usual_limits} on.click={reset()}>
        "Reset"
      </button>
    </header>
    <p class="muted">
      "A window rolls with the clock, and doesn't start again on the hour. It holds the songs that start in it, whichever show they were in."
    </p>
    <LimitRow
      name="Same artist"
      hint="A collaboration counts toward every credited artist."
      limit={@current.artist}
      on.plays={station.change(it => it.artist.plays = value)}
      on.minutes={station.change(it => it.artist.minutes = value)}
    />
    <LimitRow
      name="Same album"
      hint="A single with no album doesn't count."
      limit={@current.album}
      on.plays={station.change(it => it.album.plays = value)}
      on.minutes={station.change(it => it.album.minutes = value)}
    />
    <LimitRow
      name="Same song"
      hint="It counts each credited artist's plays of a title, in any version. “Tide (Live)” counts as “Tide”."
      limit={@current.song}
      on.plays={station.change(it => it.song.plays = value)}
      on.minutes={station.change(it => it.song.minutes = value)}
    />
    <LimitRow
      name="Explicit lyrics"
      hint="Enter 0 plays to allow none."
      limit={@current.explicit}
      on.plays={station.change(it => it.explicit.plays = value)}
      on.minutes={station.change(it => it.explicit.minutes = value)}
    />
    <CleanHoursRow hours={@current.clean_hours}/>
  </section>
}

action reset() {
  skip if running

  if await dialog.confirm(
    "Go back to the example limits?",
    detail: "Your station's own limits and clean hours will be lost.",
    accept: "Reset them",
    is_destructive: true,
  ) {
    station.reset()
  }
}

view LimitRow(name: Str, hint: Str, limit: Limit, on.plays: Allowance, on.minutes: Minutes) {
  <div class="rule" role="group" aria-label={name}>
    <div><b>{name}</b><small>{hint}</small></div>
    <div class="sentence">
      "At most"
      <input
        inputmode="numeric"
        aria-label="{name}: plays"
        value={limit.plays}
        on.change={on.plays(value)}
      />
      if limit.plays == 1 { "play in any" } else { "plays in any" }
      <input
        inputmode="numeric"
        aria-label="{name}: minutes"
        value={limit.minutes}
        on.change={on.minutes(value)}
      />
      "minutes"
    </div>
  </div>
}

view CleanHoursRow(hours: CleanHours?) {
  <div class="rule" role="group" aria-label="Explicit lyrics by time of day">
    <div>
      <label>
        <input
          type="checkbox"
          role="switch"
          checked={hours is not none}
          on.change={station.turn_clean_hours(checked)}
        />
        <b>"Clean hours"</b>
      </label>
      <small>"Not one second of an explicit song airs in them."</small>
    </div>
    if hours is some(kept) {
      <div class="sentence">
        "From"
        <TimeField
          label="Clean from"
          second={kept.from}
          on.change={station.change(it => if edit it.clean_hours is some(saved) {
            saved.from = value
          })}
        />
        "until"
        <TimeField
          label="Clean until"
          second={kept.until}
          on.change={station.change(it => if edit it.clean_hours is some(saved) {
            saved.until = value
          })}
        />
        if kept.from == kept.until { "(all day)" }
      </div>
    }
  </div>
}

view TimeField(label: Str, second: Int, on.change: Int) {
  <input
    type="time"
    aria-label={label}
    value={times.to_field(second)}
    on.change={on.change(times.from_field(value))}
  />
}
