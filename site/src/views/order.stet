// The running order. While a request has a place, it's shown as it would be with the request in it.
import ../rules/running_order
import ../rules/times { length_text, to_the_minute }
import ../state/desk
import ../state/studio
import ./order_rows { AiredRow, LineRow }

pub view RunningOrder() {
  live to_come = running_order.lines(desk.preview).filter(line => line.end > studio.now)

  <section class="panel order" aria-labelledby="order-heading">
    <header>
      <h2 id="order-heading">"Running order"</h2>
      if desk.place is not none { <span class="with-request">"with the request in it"</span> }
    </header>
    <div class="scroller" tabindex="-1">
      <Aired/>
      <ol class="lines to-come">
        for line in @to_come key line.start { <li><LineRow line={line}/></li> }
      </ol>
      <p class="show-end">
        if @to_come.is_empty() { "The show ended at " } else { "The show ends at " }
        {to_the_minute(studio.show.end)}
      </p>
    </div>
    <Sum/>
  </section>
}

view Aired() {
  live aired = studio.show.plays.filter(play => play.end() <= studio.now)

  <details class="aired">
    <summary>"{@aired.size.with_noun("song has", "songs have")} aired"</summary>
    <ol class="lines">
      for play in @aired { <li><AiredRow play={play}/></li> }
    </ol>
  </details>
}

view Sum() {
  live totals = running_order.totals(desk.preview)

  <dl class="sum">
    <div><dt>"Music"</dt><dd>{length_text(@totals.music)}</dd></div>
    <div class="plus"><dt>"Fixed"</dt><dd>{length_text(@totals.announcements)}</dd></div>
    <div class="plus"><dt>"Open"</dt><dd>{length_text(@totals.open)}</dd></div>
    <div class="equals">
      <dt>"Show"</dt><dd>{length_text(studio.show.end - studio.show.start)}</dd>
    </div>
  </dl>
}
