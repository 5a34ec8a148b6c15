// The running order. While a request has a place, it's shown as it would be with the request in it.
import page
import ../rules/running_order
import ../rules/times { length_text, to_the_minute }
import ../state/desk
import ../state/editing
import ../state/studio
import ../words
import ./log_dialog { LogDialog }
import ./order_rows { AiredRow }
import ./queue { Queue }

pub view RunningOrder() {
  live has_queue = not studio.show.queue(studio.now).is_empty()
  live can_hold = studio.show.plays.any(play => studio.show.is_in_own_queue(play, studio.now))

  // A swap may drop a song that's in breach, or clear another's.
  live breaches = if desk.swap is none {
    editing.in_breach.size
  } else {
    editing.breaches(desk.preview).size
  }

  task follow_the_request {
    restart on desk.track, desk.can_move_queue, desk.swap?.dropped.id

    await next_draw()
    reveal_request()
  }

  <section class="panel order" aria-labelledby="order-heading">
    <header>
      <h2 id="order-heading">"Running order"</h2>
      if desk.place is not none {
        <span class="with-request" class.swapped={desk.swap is not none}>
          "with the request in it"
          if desk.swap is some(swap) { ", and without {words.quoted(swap.dropped.track)}" }
        </span>
      }
      <button
        class="ghost small hold"
        disabled={not @can_hold}
        data-tip="Running late? Start the next song 15 seconds later."
        on.click={editing.apply(:hold(15))}
      >
        "Hold 15 s"
      </button>
    </header>
    if @breaches > 0 {
      <p class="breaches" role="status">
        "{@breaches.with_noun("song is", "songs are")} in breach of a limit."
      </p>
    }
    <div id="order-scroller" class="scroller" tabindex="-1">
      <Aired/>
      <Queue/>
      if not @has_queue and studio.now < studio.show.end and desk.place is none {
        <p class="show-end">"Nothing is queued. Add songs from the Library, or take a request."</p>
      }
      <p class="show-end">
        if studio.now >= studio.show.end { "The show ended at " } else { "The show ends at " }
        {to_the_minute(studio.show.end)}
      </p>
    </div>
    <Sum/>
  </section>
}

// Scrolls the list, and never the page, which on a phone would carry the answer out of sight.
fn reveal_request() {
  if desk.place is none { return Window.scroll("order-scroller", 0, 0) }
  row = page.rect(".line.requested") else return
  frame = page.rect("#order-scroller") else return
  top = page.rect("#order-scroller > :first-child") else return
  if frame.y <= row.y and row.y + row.height <= frame.y + frame.height { return }
  offset = row.y - top.y - frame.height * 0.6
  Window.scroll("order-scroller", 0, offset.to_int_clamped(0, 1_000_000))
}

view Aired() {
  var is_logging = false

  live aired = studio.show.plays.filter(play => play.end() <= studio.now)

  <details class="aired">
    <summary>"{@aired.size.with_noun("song has", "songs have")} aired"</summary>
    <ol class="lines">
      for play in @aired { <li><AiredRow play={play}/></li> }
    </ol>
    <button class="link log" on.click={@is_logging = true}>"Log a song that aired"</button>
  </details>
  if @is_logging { <LogDialog on.close={@is_logging = false}/> }
}

view Sum() {
  live totals = running_order.totals(desk.preview)

  <dl class="sum">
    <div><dt>"Music"</dt><dd>{length_text(@totals.music)}</dd></div>
    <div class="plus"><dt>"Fixed"</dt><dd>{length_text(@totals.announcements)}</dd></div>
    <div class="plus"><dt>"Open"</dt><dd>{length_text(@totals.open)}</dd></div>
    <div class="equals">
      <dt>"Show"</dt><dd>{length_text(studio.show.end - studio.show.start)}</dd>
    </div>
  </dl>
}
