// The show on one line of time, above a lane for each limit that matters just now.
import icons { Icon }
import ../rules/lanes { Lane, Range }
import ../rules/slots { Play }
import ../rules/times { hour, minute, to_the_minute, to_the_second }
import ../state/desk
import ../state/station
import ../state/studio
import ../words
import ./parts { tone }
import ../rules/tracks

// It reaches up to half an hour into the show before, if anything is known of that.
live range = Range {
  from: (studio.show.plays.first()?.start else studio.show.start).clamp(
    studio.show.start - 30 * minute,
    studio.show.start,
  ),
  until: studio.show.end,
}

// How far across the timeline a time is, in percent.
fn across(time: Int) -> F64 {
  share = F64(time.clamp(@range.from, @range.until) - @range.from) / F64(@range.until - @range.from)
  (share * 10_000.0).round() / 100.0
}

pub view Timeline() {
  live shown = if desk.track is some(track) {
    lanes.for_track(
      track,
      desk.preview.plays.filter(play => not desk.is_request(play)),
      station.limits,
      @range,
    )
  } else {
    lanes.of_closed_artists(
      studio.show.plays,
      station.limits,
      @range,
      studio.show.next_free(studio.now),
    )
  }

  <section
    class="panel whole-row timeline {desk.shown_verdict.map(it => tone(it)) else "tone-later"}"
    aria-labelledby="timeline-heading"
  >
    <header>
      <h2 id="timeline-heading">
        if desk.track is none { "Artists at their limit" } else { "Looking back and forward" }
      </h2>
      <ul class="legend">
        <li><i class="behind"></i>"Too soon after a play"</li>
        <li><i class="ahead"></i>"Too close before one"</li>
        if @shown.any(lane => lane.closed.any(it => it.cause is :clean_hours)) {
          <li><i class="clean_hours"></i>"Clean hours"</li>
        }
      </ul>
    </header>
    <div class="chart">
      <Axis/>
      <ShowStrip/>
      if desk.track is some(track) { <Tried track={track}/> }
      for i, lane in @shown key i { <LimitLane lane={lane}/> }
      <Markers/>
    </div>
    if @shown.is_empty() { <p class="muted">"No artist is at their limit just now."</p> }
  </section>
}

// Something that lasts from one time until another.
view Stretch(from: Int, until: Int, ...span) {
  <span style.left="{across(from)}%" style.right="{100.0 - across(until)}%" ...></span>
}

view Axis() {
  live step = if @range.until - @range.from > 3 * hour { hour } else { 30 * minute }

  <div class="axis" aria-hidden="true">
    for tick in @range.from.ceil_div(@step)..=@range.until.floor_div(@step) {
      <span style.left="{across(tick * @step)}%">{to_the_minute(tick * @step)}</span>
    }
  </div>
}

view ShowStrip() {
  <div class="lane">
    <span class="name"><b>"The show"</b></span>
    <div class="track strip" role="img" aria-label="The running order, drawn to scale">
      for play in desk.preview.plays if play.end() > @range.from { <PlayBlock play={play}/> }
      for fixed in studio.show.announcements key fixed.start {
        <Stretch
          from={fixed.start}
          until={fixed.end()}
          class="block fixed"
          data-tip="{to_the_second(fixed.start)} {fixed.name}"
        />
      }
    </div>
  </div>
}

view PlayBlock(play: Play, is_low: Bool = false) {
  live kind: HtmlName = if desk.is_request(play) {
    "block requested"
  } else if play.end() <= studio.now {
    "block aired"
  } else {
    "block"
  }

  <Stretch
    from={play.start}
    until={play.end()}
    class={@kind}
    class.low={is_low}
    data-tip="{to_the_second(play.start)} {words.content_name(:song(copy play))}"
  />
}

view Tried(track: tracks.Track) {
  <div class="lane">
    <span class="name"><b>"Places tried"</b></span>
    <div class="track tried" aria-hidden="true">
      for attempt in desk.shown_attempts key attempt.start {
        <span
          class="no"
          style.left="{across(attempt.start)}%"
          data-tip="{to_the_second(attempt.start)} {words.label(attempt.obstacle, track)}"
        >
          <Icon name={icons.x}/>
        </span>
      }
      if desk.place is some(place) {
        <span
          class="yes"
          style.left="{across(place.start)}%"
          data-tip="{to_the_second(place.start)} It can go here"
        >
          <Icon name={icons.check}/>
        </span>
      }
    </div>
  </div>
}

view LimitLane(lane: Lane) {
  live titles = lane.plays.map(play => "{words.quoted(play.track)} at {to_the_minute(play.start)}")

  <div class="lane limit">
    <span class="name">
      <b>{lane_name(lane)}</b>
      <small>{words.limit_text(station.limits.on(lane.subject))}</small>
    </span>
    <div
      class="track"
      role="img"
      aria-label={if @titles.is_empty() { "No plays" } else { @titles.join(", ") }}
    >
      for i, closed in lane.closed key i {
        // Nothing can be put in the past, so there's no use in looking ahead from there.
        from = if closed.cause is :ahead { max(closed.from, studio.now) } else { closed.from }
        if from < closed.until {
          <Stretch from={from} until={closed.until} class="closed {closed.cause.name}"/>
        }
      }
      for i, play in lane.plays key play.id {
        // Plays take turns above and below, so that the titles of neighbors don't collide.
        <PlayBlock play={play} is_low={i % 2 == 1}/>
        <span
          class="title"
          class.low={i % 2 == 1}
          class.before={across(play.start) > 82.0}
          style.left="{across(if across(play.start) > 82.0 { play.start } else { play.end() })}%"
        >
          "{play.track.title}"
        </span>
      }
    </div>
  </div>
}

fn lane_name(lane: Lane) -> Text {
  match lane.subject {
    :song(_, key) => "This song{words.by_whom(lane.track, key)}"
    :artist(_) => words.subject_name(lane.track, lane.subject)
    :album(key) => "Album: {lane.track.album?.written else key}"
    :explicit => "Explicit lyrics"
  }
}

view Markers() {
  <div class="markers" aria-hidden="true">
    if desk.place is some(place) {
      <span class="place" style.left="{across(place.start)}%"></span>
    }
    if @range.from <= studio.now <= @range.until {
      <span class="now" style.left="{across(studio.now)}%"><b>"now"</b></span>
    }
  </div>
}
