// The swaps that would start the request sooner, of which the DJ may choose one.
import ../rules/advice { Verdict }
import ../rules/swaps { Swap }
import ../rules/times { to_the_second }
import ../state/desk
import ../words

pub view Offer(verdict: Verdict) {
  if not desk.offer.is_empty() {
    <fieldset class="offer">
      <legend>
        if verdict is :pass_on {
          "Drop a song to fit it in?"
        } else {
          "Drop a song to play it sooner?"
        }
      </legend>
      <label class="choice">
        <input
          type="radio"
          name="swap"
          checked={desk.swap is none}
          on.change={desk.choose_swap(none)}
        />
        <span><b>"Drop nothing"</b></span>
      </label>
      for swap in desk.offer key swap.dropped.id { <SwapChoice swap={swap}/> }
      if desk.swap is some(swap) and desk.swapped is some(question) {
        <p class="plan">
          "{words.swap_plan(swap, question.now)} {words.swap_effect(question, swap)}"
        </p>
      }
    </fieldset>
  } else if verdict is :pass_on {
    <p class="no-swap">"No swap would help."</p>
  }
}

view SwapChoice(swap: Swap) {
  <label class="choice swap">
    <input
      type="radio"
      name="swap"
      checked={desk.swap?.dropped.id == swap.dropped.id}
      on.change={desk.choose_swap(copy swap.dropped)}
    />
    <span>
      <b>"Drop {words.quoted(swap.dropped.track)}, due at {to_the_second(swap.dropped.start)}"</b>
      " "
      <small>{words.swap_gain(swap)}</small>
    </span>
  </label>
}
