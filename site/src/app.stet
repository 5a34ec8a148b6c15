import icons { Icon }
import widgets/dialog
import widgets/tabs
import widgets/toasts
import widgets/tooltips
import ./rules/libraries { Library }
import ./rules/requests { Question }
import ./rules/sessions { Session }
import ./state/desk
import ./state/shelf
import ./state/station
import ./state/studio
import ./views/answer { Answer }
import ./views/library { LibraryPanel }
import ./views/limits { LimitsPanel }
import ./views/on_air { OnAir }
import ./views/order { RunningOrder }
import ./views/passed { PassedOn }
import ./views/request { RequestForm }
import ./views/show_dialog { ShowDialog }
import ./views/timeline { Timeline }
import ./views/warnings { Warnings }

// These claims cover every handler on every screen.

// A song is only queued if it was checked against the page's own show, limits and time.
claim before studio.insert(asked, _, _) {
  asked.show == studio.show and asked.limits == station.limits and asked.now == studio.now
}

// It goes where the search has just put it, or else it's the request on the desk, at the place
// that's shown for that.
claim before studio.insert(asked, start, _) {
  (any Question.earliest(question, _) returned found {
    question == asked and found?.start == start
  }) or (desk.question == asked and desk.place?.start == start)
}

// So is a swap, which is the one that's chosen, for the song that it names and at the place shown.
claim before studio.swap(asked, dropped, start, _) {
  asked.show == studio.show
    and asked.limits == station.limits
    and asked.now == studio.now
    and desk.question == asked
    and desk.swap is some(chosen)
    and chosen.dropped == dropped
    and chosen.place.start == start
}

claim never uses Session.insert except [studio.insert, studio.swap]
claim never uses Session.swap except [studio.swap]

// A form may have been open for a while, so what it logs or corrects is checked against the
// library.
claim before studio.apply(change) {
  match change {
    :log(track, _) => shelf.library.track(track.id) == track
    :correct(made) => shelf.library.track(made.was.id) == made.was
    else => true
  }
}

// The library's copy of a track is only corrected once its plays have been.
claim before shelf.correct(track) {
  any studio.apply(change) returned _ {
    change is :correct(made) and made.track == track and made.was.id == track.id
  }
}

// Undo is cleared too, since it could bring back a play that has the old credits.
claim before shelf.correct(_) { studio.forget_history called }
claim never uses Library.correct except [shelf.correct]

// The whole show is only replaced by a new one, or by the sample. For a live show, the sample needs
// the DJ's yes, since it throws the log away.
claim never uses Session.next except [studio.go_live]
claim never uses Session.rehearsal except [studio.sample_session]

claim before studio.open_sample(is_agreed) {
  (not is_agreed and not studio.is_live) or dialog.confirm returned true
}

// Undo doesn't cover the limits or the library, so throwing those away needs a yes too.
claim before station.reset() { dialog.confirm returned true }
claim before shelf.clear() { dialog.confirm returned true }
claim before shelf.remove(_) { dialog.confirm returned true }

table Screen | label: Str {
  requests   | "Requests"
  library    | "Library"
  limits     | "Limits"
}

var screen = Screen.requests
var is_starting_show = false

view Page() {
  <div class="page">
    <Masthead/>
    <OnAir/>
    <Warnings/>
    <main class="studio">
      <tabs.Panel id="screens">
        match @screen {
          :requests => <Desk/>
          :library => <LibraryPanel/>
          :limits => <LimitsPanel/>
        }
      </tabs.Panel>
      <RunningOrder/>
    </main>
    <footer class="colophon">
      "Everything stays in this browser. "
      <button class="link" on.click={open_sample()}>
        if studio.is_live { "Open the sample show" } else { "Reset the sample show" }
      </button>
    </footer>
    if @is_starting_show { <ShowDialog on.close={@is_starting_show = false}/> }
    <dialog.ConfirmDialog/>
    <tooltips.Tooltips/>
    <toasts.ToastList/>
  </div>
}

view Masthead() {
  <header class="masthead dark">
    <h1><Icon name={icons.radio_tower}/>"Can I Play This Request"</h1>
    <tabs.Tabs
      id="screens"
      aria-label="Screens"
      items={Screen.all}
      selected={@screen}
      on.select={@screen = value}
    >
      view label(tab) { {tab.label} }
    </tabs.Tabs>
    <div class="tools">
      <button
        class="ghost small"
        aria-label="Undo"
        disabled={not studio.can_undo}
        data-tip="Undo the last change to the running order"
        on.click={undo()}
      >
        <Icon name={icons.undo_2}/><span class="wide-only">"Undo"</span>
      </button>
      <button class="small" class.primary={not studio.is_live} on.click={@is_starting_show = true}>
        if studio.is_live { "New show" } else { "Start your show" }
      </button>
    </div>
  </header>
}

view Desk() {
  <div class="desk">
    <RequestForm/>
    <Answer/>
    <Timeline/>
    <PassedOn/>
  </div>
}

fn undo() {
  studio.undo_change() catch refusal { toasts.show(refusal.reason, kind: :warning) }
}

action open_sample() {
  skip if running

  // The first try is refused if another tab has just gone live.
  if not studio.is_live and studio.open_sample(false) { return }

  detail = "Its queue, its log of what has aired and the requests that were passed on will be lost."
  if await dialog.confirm(
    "Replace your show with the sample?",
    detail: detail,
    accept: "Replace it",
    is_destructive: true,
  ) {
    _ = studio.open_sample(true)
  }
}
