// The strip across the top, which has the time and what's on air.
import icons { Icon }
import ../rules/running_order
import ../rules/times { length_text, to_the_minute, to_the_second }
import ../state/studio
import ../words

pub view OnAir() {
  live lines = running_order.lines(studio.show)
  live current = @lines.first_where(line => line.start <= studio.now < line.end)

  <section class="on-air-strip dark" aria-label="On air">
    <span class="clock" role="timer" aria-label="Studio clock">{to_the_second(studio.now)}</span>
    if not studio.is_live { <Transport lines={@lines}/> }
    <div class="playing">
      <span class="sign" class.lit={@current is not none}>
        if @current is none { "Off air" } else { "On air" }
      </span>
      if @current is some(line) {
        <b class="title">{words.content_name(line.content)}</b>
        <progress
          aria-label="Played so far"
          max={line.seconds()}
          value={studio.now - line.start}
        ></progress>
        <span class="left">"{length_text(line.end - studio.now)} left"</span>
      } else if studio.now < studio.show.start {
        <b class="title">"Starts in {times.in_words(studio.show.start - studio.now)}"</b>
      } else {
        <b class="title">"The show is over"</b>
      }
    </div>
    <p class="show">
      if not studio.is_live { "A sample show: " }
      <b>{studio.show.name}</b>
      " {to_the_minute(studio.show.start)}–{to_the_minute(studio.show.end)}"
    </p>
  </section>
}

// A rehearsal's clock can be run, or stepped from one line of the running order to another.
view Transport(lines: [running_order.Line]) {
  live is_paused = studio.clock is :paused(_)
  live previous = lines.last_where(line => line.start < studio.now)?.start
  live next = lines.first_where(line => line.end > studio.now)?.end
  live run_label = if @is_paused { "Run the clock" } else { "Pause the clock" }

  <div class="transport" role="group" aria-label="Rehearsal clock">
    <button
      class="ghost icon small"
      aria-label="Wind back"
      data-tip="Wind back"
      disabled={@previous is none}
      on.click={if @previous is some(time) { studio.wind_to(time) }}
    >
      <Icon name={icons.skip_back}/>
    </button>
    <button
      class="ghost icon small"
      aria-label={@run_label}
      data-tip={@run_label}
      on.click={studio.toggle_clock()}
    >
      <Icon name={if @is_paused { icons.play } else { icons.pause }}/>
    </button>
    <button
      class="ghost icon small"
      aria-label="Skip ahead"
      data-tip="Skip ahead"
      disabled={@next is none}
      on.click={if @next is some(time) { studio.wind_to(time) }}
    >
      <Icon name={icons.skip_forward}/>
    </button>
  </div>
}
