// The sample show's listeners, who give a visitor something to try.
import icons { Icon }
import ../rules/searches
import ../sample/sample { Call }
import ../state/desk
import ../state/shelf

pub view Callers() {
  <ul class="callers" aria-label="Listeners on the line">
    for call in sample.calls key call.listener { <Caller call={call}/> }
  </ul>
}

view Caller(call: Call) {
  live wanted = searches.songs(shelf.library, call.title, 1).first()?.id

  track = shelf.library.track(@wanted else return) else return

  <li>
    <button
      class="plain"
      aria-label="Take {call.listener}'s call"
      on.click={
        desk.reopen(track, call.listener)
        Window.focus("answer")
      }
    >
      <Icon name={icons.phone_incoming}/>
      <span><b>{call.listener}</b> <small>{call.says}</small></span>
    </button>
  </li>
}
