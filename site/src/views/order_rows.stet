// The rows of the running order.
import icons { Icon }
import ../rules/running_order { Line }
import ../rules/slots { Announcement, Play }
import ../rules/times { length_text, to_the_second }
import ../state/desk
import ../state/editing
import ../state/station
import ../state/studio
import ../words
import ./parts { ExplicitMark, tone }

pub view LineRow(line: Line) {
  <Refusals line={line}/>
  match line.content {
    :song(play) => if desk.is_request(play) {
      <RequestRow play={play}/>
    } else {
      <SongRow play={play}/>
    }
    :announcement(fixed) => <AnnouncementRow fixed={fixed}/>
    :open => <OpenRow line={line}/>
  }
}

// Marks the places in this line that the request was tried at.
view Refusals(line: Line) {
  track = desk.track else return

  for attempt in desk.shown_attempts if line.start <= attempt.start < line.end key attempt.start {
    <p class="refusal">
      <Icon name={icons.x} aria-label="Not here"/>{words.label(attempt.obstacle, track)}
    </p>
  }
}

view SongRow(play: Play) {
  live was = studio.show.play(play.id)?.start else play.start
  live can_protect = studio.show.is_in_own_queue(play, studio.now)

  <div class="line song" class.on-air={play.start <= studio.now}>
    <span class="when">
      <span class="start">{to_the_second(play.start)}</span>
      if play.start <= studio.now { <small class="lamp">"On air"</small> }
      if studio.show.is_from_last_show(play) { <small class="kept">"Last show"</small> }
      if @can_protect and play.is_protected() { <small class="protected">"Protected"</small> }
      if @was < play.start {
        <small class="shift">"+{length_text(play.start - @was)}"</small>
      } else if play.start < @was {
        <small class="shift">"−{length_text(@was - play.start)}"</small>
      }
    </span>
    <Song play={play}/>
    if @can_protect { <ProtectButton play={play}/> }
    <RemoveButton play={play}/>
  </div>
}

view ProtectButton(play: Play) {
  <button
    class="ghost icon small protect"
    class.protected={play.is_protected()}
    aria-label="{if play.is_protected() { "Unprotect" } else { "Protect" }} {play.track.title}"
    data-tip={
      if play.is_protected() { "Let a swap drop it" } else { "Stop swaps from dropping it" }
    }
    on.click={editing.apply(:protect(play.id, not play.is_protected()))}
  >
    <Icon name={icons.shield}/>
  </button>
}

view RemoveButton(play: Play) {
  <button
    class="ghost icon small remove"
    aria-label="Remove {play.track.title}"
    data-tip={if play.start <= studio.now { "It didn't air" } else { "Take it out of the queue" }}
    on.click={editing.apply(:remove(play.id))}
  >
    <Icon name={icons.x}/>
  </button>
}

view RequestRow(play: Play) {
  verdict = desk.shown_verdict else return

  <div class="line song requested {tone(verdict)}">
    <span class="when">
      <span class="start">{to_the_second(play.start)}</span><small>"Request"</small>
    </span>
    <Song play={play}/>
  </div>
}

// The song that the chosen swap would drop, at the time that it was due.
pub view DroppedRow(play: Play) {
  <div class="dropped">
    <span class="due">{to_the_second(play.start)}</span>
    <span><del>"{play.track.title}"</del> " " <small>"Dropped by this swap"</small></span>
    <ProtectButton play={play}/>
  </div>
}

pub view AiredRow(play: Play) {
  <div class="line song">
    <span class="when"><span class="start">{to_the_second(play.start)}</span></span>
    <Song play={play}/>
    <RemoveButton play={play}/>
  </div>
}

view Song(play: Play) {
  live broken = station.limits.broken_by(play, desk.preview.plays)

  <span class="what">
    <b>"{play.track.title}"</b>
    <ExplicitMark track={play.track}/>
    <small class="credit">{words.byline(play)}</small>
    if @broken is some(rule) {
      <small class="breach">"In breach: {words.breach(play.track, rule, station.limits)}"</small>
    }
  </span>
  <span class="length">{length_text(play.track.seconds)}</span>
}

view AnnouncementRow(fixed: Announcement) {
  <div class="line fixed">
    <span class="when"><span class="start">{to_the_second(fixed.start)}</span></span>
    <span class="what"><Icon name={icons.pin} aria-label="Fixed"/><b>{fixed.name}</b></span>
    <span class="length">{length_text(fixed.seconds)}</span>
  </div>
}

view OpenRow(line: Line) {
  // With a request shown in it, the open time isn't what the queue really has.
  live next = if desk.place is none { studio.show.play_at(line.end)?.id } else { none }

  <div class="line open">
    <span class="when"><span class="start">{to_the_second(line.start)}</span></span>
    <span class="what">
      <b>"Open time"</b>
      if @next is some(id) {
        <button
          class="link"
          aria-label="Close up at {to_the_second(line.start)}"
          on.click={editing.apply(:close_up(id))}
        >
          "Close up"
        </button>
      }
    </span>
    <span class="length">{length_text(line.seconds())}</span>
  </div>
}
