// Small pieces that several views use.
import ../rules/advice { Verdict }
import ../rules/tracks { Track }

pub view ExplicitMark(track: Track) {
  if track.is_explicit { <abbr class="explicit" title="Explicit lyrics">"E"</abbr> }
}

// The class that colors whatever stands for a verdict.
pub fn tone(verdict: Verdict) -> Literal {
  match verdict {
    :play_now(_) => "tone-now"
    :play_later(_) => "tone-later"
    :pass_on => "tone-pass"
  }
}
