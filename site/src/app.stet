import icons { Icon }
import widgets/toasts
import widgets/tooltips
import ./state/studio
import ./views/answer { Answer }
import ./views/on_air { OnAir }
import ./views/order { RunningOrder }
import ./views/passed { PassedOn }
import ./views/request { RequestForm }
import ./views/timeline { Timeline }

view Page() {
  <div class="page">
    <header class="masthead dark">
      <h1><Icon name={icons.radio_tower}/>"Can I Play This Request"</h1>
      <button class="ghost small undo" disabled={not studio.can_undo} on.click={undo()}>
        <Icon name={icons.undo_2}/>"Undo"
      </button>
    </header>
    <OnAir/>
    <main>
      <div class="studio">
        <div class="desk">
          <RequestForm/>
          <Answer/>
          <Timeline/>
          <PassedOn/>
        </div>
        <RunningOrder/>
      </div>
    </main>
    <tooltips.Tooltips/>
    <toasts.ToastList/>
  </div>
}

fn undo() {
  if not studio.undo_change() {
    toasts.show("It's too late to undo that, since it would change what has aired.", kind: :warning)
  }
}
