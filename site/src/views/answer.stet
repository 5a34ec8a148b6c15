// Tells the DJ what to do with the request, and why.
import icons { Icon }
import ../rules/advice { Reason, Verdict }
import ../rules/credits
import ../rules/requests { Obstacle, Question }
import ../rules/times { to_the_second }
import ../state/desk
import ../state/studio
import ../words
import ./callers { Callers }
import ./offer { Offer }
import ./parts { tone }

pub view Answer() {
  if desk.question is some(question) and desk.verdict is some(verdict) {
    <section id="answer" tabindex="-1" class="panel answer {tone(verdict)}" aria-label="The answer">
      <header>
        <h2 class="headline" aria-live="polite">{words.headline(verdict, question.now)}</h2>
        if advice.already_coming(question) is some(play) {
          <p class="coming">{words.already_coming(play)}</p>
        }
        <p class="timing">{words.timing(verdict, question)}</p>
        if verdict.place() is some(place) { <p class="effect">{words.effect(question, place)}</p> }
      </header>
      for name in credits.doubtful(question.request.track.artists) key name.key {
        <p class="alert warning">{words.doubt(name)}</p>
      }
      <Reasons question={question} verdict={verdict}/>
      <UnlockHint/>
      <Offer verdict={verdict}/>
      <Decision verdict={verdict}/>
    </section>
  } else {
    <Waiting/>
  }
}

view Waiting() {
  <section class="panel answer waiting" aria-label="The answer">
    <header>
      <h2 class="headline">"Can I play this request?"</h2>
      <p class="timing">
        if studio.is_live {
          "Pick the song. It's checked against all that has aired and all that's queued, and you get the earliest place that it can go."
        } else {
          "You're on air, and the phones are ringing. Take a call to find the earliest place that its song can go without breaking a limit."
        }
      </p>
    </header>
    if not studio.is_live { <Callers/> }
  </section>
}

view UnlockHint() {
  live if_unlocked = desk.start_if_unlocked()

  start = @if_unlocked else return

  <p class="hint">
    "If the queue could move, it would go on at {to_the_second(start)}. "
    <button class="link" on.click={desk.set_can_move_queue(true)}>"Let it move"</button>
  </p>
}

view Decision(verdict: Verdict) {
  fn accept() {
    desk.accept()
    Window.focus("song")
  }

  fn pass_on() {
    desk.pass_on()
    Window.focus("song")
  }

  <footer>
    <input
      aria-label="Who asked?"
      placeholder="Who asked?"
      maxlength="60"
      autocomplete="off"
      value={desk.listener}
      on.input={desk.set_listener(value)}
    />
    // These are two buttons, so that a key that's meant for a swap never gives a plain yes.
    if desk.swap is some(swap) {
      <button class="primary swap" on.click={accept()}>
        "Drop {words.quoted(swap.dropped.track)} and queue it for {to_the_second(swap.place.start)}"
      </button>
    } else if verdict.place() is some(place) {
      <button class="primary" on.click={accept()}>
        if verdict is :play_now(_) {
          "Play it next"
        } else {
          "Queue it for {to_the_second(place.start)}"
        }
      </button>
    }
    <button class.primary={desk.place is none} on.click={pass_on()}>"Pass to the next DJ"</button>
  </footer>
}

view Reasons(question: Question, verdict: Verdict) {
  live reasons = advice.reasons(desk.attempts)

  if not @reasons.is_empty() {
    <div class="reasons">
      <h3>
        if verdict is :pass_on { "Why not?" } else { "Why not sooner?" }
      </h3>
      <ul>
        for i, reason in @reasons key i { <ReasonRow reason={reason} question={question}/> }
      </ul>
    </div>
  } else if verdict.place() is some(place) {
    <div class="all-clear">
      <h3>"All clear"</h3>
      <ul>
        for i, line in words.checks(question, place) key i {
          <li><Icon name={icons.check}/>{line}</li>
        }
      </ul>
    </div>
  }
}

view ReasonRow(reason: Reason, question: Question) {
  <li>
    <Icon name={icon_for(reason.obstacle)}/>
    <div>
      <b>{words.label(reason.obstacle, question.request.track)}</b>
      <small>{words.places(reason)}</small>
      <p>{words.explanation(reason, question)}</p>
    </div>
  </li>
}

fn icon_for(obstacle: Obstacle) -> icons.Drawing {
  match obstacle {
    :breaks(:limit(_)) => icons.rewind
    :breaks(:clean_hours) => icons.ear_off
    :endangers(_, _) => icons.fast_forward
    :runs_into(_) => icons.megaphone
    :queue_is_locked | :occupied => icons.lock
    :overruns | :pushes_off(_) => icons.flag
  }
}
