import icons { Icon }
import widgets/tooltips
import ./views/answer { Answer }
import ./views/on_air { OnAir }
import ./views/order { RunningOrder }
import ./views/request { RequestForm }

view Page() {
  <div class="page">
    <header class="masthead dark">
      <h1><Icon name={icons.radio_tower}/>"Can I Play This Request"</h1>
    </header>
    <OnAir/>
    <main>
      <div class="studio">
        <div class="desk">
          <RequestForm/>
          <Answer/>
        </div>
        <RunningOrder/>
      </div>
    </main>
    <tooltips.Tooltips/>
  </div>
}
