// What's on air and still to come. The show's own queued songs can be dragged, and no other line.
import extra/sortable
import ../rules/running_order { Line }
import ../rules/slots { Play }
import ../state/desk
import ../state/editing
import ../state/studio
import ./order_rows { DroppedRow, LineRow }

// The queued songs are in runs, each of which is a list that a song can be dropped in.
type Part = line(Line) | run(Size) | dropped(Play)
data Layout { parts: List<Part> = [], runs: List<List<Play>> = [] }

fn queued_song(line: Line) -> Play? {
  :song(play) = line.content else return none
  if studio.show.is_in_own_queue(play, studio.now) and not desk.is_request(play) {
    play
  } else {
    none
  }
}

// The song that a swap drops is listed ahead of the first line that starts no sooner than it would.
fn lay_out(lines: [Line], dropped: Play?) -> Layout {
  var layout = Layout {}, unlisted = copy dropped
  for line in lines {
    if unlisted is some(gone) and gone.start <= line.start {
      layout.parts.push(:dropped(gone))
      unlisted = none
    }

    play = queued_song(line) else {
      layout.parts.push(:line(line))
      continue
    }

    if layout.parts.last() is not some(:run(_)) {
      layout.parts.push(:run(layout.runs.size))
      layout.runs.push([])
    }

    layout.runs[layout.runs.size - 1].push(play)
  }

  if unlisted is some(gone) { layout.parts.push(:dropped(gone)) }
  layout
}

// A run is known by its number, so that it keeps the focus when the lines around it change.
fn Part.key(self) -> Int {
  match self {
    :line(line) => line.start
    :dropped(_) => -1
    :run(index) => -2 - index
  }
}

pub view Queue() {
  live layout = lay_out(running_order.to_come(desk.preview, studio.now), desk.swap?.dropped)
  live board = sortable.board(
    @layout.runs,
    play => play.id,
    play => "{play.track.title}",
    on.move: move(value),
  )

  fn move(drop: sortable.Move<Int>) {
    if drop.before is some(next) { return editing.apply(:move(drop.id, :before(next))) }
    last = @layout.runs[drop.to.list].filter(play => play.id != drop.id).last()?.id else return
    editing.apply(:move(drop.id, :after(last)))
  }

  <div class="to-come">
    for part in @layout.parts key part.key() {
      match part {
        :line(line) => <LineRow line={line}/>
        :dropped(play) => <DroppedRow play={play}/>
        :run(index) => <sortable.Column
          board={@board}
          index={index}
          label="Queued songs, part {index + 1}"
        >
          view row(play) {
            <LineRow line={Line { start: play.start, end: play.end(), content: :song(play) }}/>
          }
        </sortable.Column>
      }
    }
  </div>
}
