import icons { Icon }
import widgets/dialog
import widgets/tabs
import widgets/toasts
import widgets/tooltips
import ./state/studio
import ./views/answer { Answer }
import ./views/library { LibraryPanel }
import ./views/limits { LimitsPanel }
import ./views/on_air { OnAir }
import ./views/order { RunningOrder }
import ./views/passed { PassedOn }
import ./views/request { RequestForm }
import ./views/show_dialog { ShowDialog }
import ./views/timeline { Timeline }

table Screen | label: Str {
  requests   | "Requests"
  library    | "Library"
  limits     | "Limits"
}

var screen = Screen.requests
var is_starting_show = false

view Page() {
  <div class="page">
    <Masthead/>
    <OnAir/>
    <main class="studio">
      <tabs.Panel id="screens">
        match @screen {
          :requests => <Desk/>
          :library => <LibraryPanel/>
          :limits => <LimitsPanel/>
        }
      </tabs.Panel>
      <RunningOrder/>
    </main>
    <footer class="colophon">
      "Everything stays in this browser. "
      <button class="link" on.click={open_sample()}>
        if studio.is_live { "Open the sample show" } else { "Reset the sample show" }
      </button>
    </footer>
    if @is_starting_show { <ShowDialog on.close={@is_starting_show = false}/> }
    <dialog.ConfirmDialog/>
    <tooltips.Tooltips/>
    <toasts.ToastList/>
  </div>
}

view Masthead() {
  <header class="masthead dark">
    <h1><Icon name={icons.radio_tower}/>"Can I Play This Request"</h1>
    <tabs.Tabs
      id="screens"
      aria-label="Screens"
      items={Screen.all}
      selected={@screen}
      on.select={@screen = value}
    >
      view label(tab) { {tab.label} }
    </tabs.Tabs>
    <div class="tools">
      <button
        class="ghost small"
        aria-label="Undo"
        disabled={not studio.can_undo}
        data-tip="Undo the last change to the running order"
        on.click={undo()}
      >
        <Icon name={icons.undo_2}/><span class="wide-only">"Undo"</span>
      </button>
      <button class="small" class.primary={not studio.is_live} on.click={@is_starting_show = true}>
        if studio.is_live { "New show" } else { "Start your show" }
      </button>
    </div>
  </header>
}

view Desk() {
  <div class="desk">
    <RequestForm/>
    <Answer/>
    <Timeline/>
    <PassedOn/>
  </div>
}

fn undo() {
  studio.undo_change() catch refusal { toasts.show(refusal.reason, kind: :warning) }
}

action open_sample() {
  skip if running

  if studio.is_live {
    detail = "Its queue and its log of what has aired will be lost."
    if not await dialog.confirm(
      "Replace your show with the sample?",
      detail: detail,
      accept: "Replace it",
      is_destructive: true,
    ) {
      return
    }
  }

  studio.open_sample()
}
