// The card that runs a batch and counts it.
import browser
import icons { Icon }
import ../rules/batch { Batch, dozen }
import ../state/batches
import ../state/game
import ../words
import ./belt

pub view Tally() {
  <section class="tally" tabindex="-1">
    <button
      class.primary={not batches.is_box_full}
      on.click={
        if batches.is_riding { batches.skip_to_end() } else { batches.drop_new_dozen() }
        belt.show_the_box()
      }
    >
      <Icon name={if batches.is_riding { icons.fast_forward } else { icons.play }}/>
      if batches.is_riding { "Skip to the end" } else { "Run a batch of {dozen}" }
    </button>
    <button
      disabled={not batches.can_repeat}
      on.click={
        batches.repeat()

        // The button is about to be disabled, which would leave nothing with the focus.
        document.element("section.tally").focus(prevent_scroll: true)
        belt.show_the_box()
      }
    >
      <Icon name={icons.rotate_ccw}/>
      "Same dozen again"
    </button>
    <dl>
      <div><dt>"Packed"</dt><dd class="good">"{batches.counted?.packed else 0}"</dd></div>
      <div><dt>"Rejected"</dt><dd class="bad">"{batches.counted?.rejected else 0}"</dd></div>
      <div><dt>"To come"</dt><dd>"{batches.counted?.to_come else dozen}"</dd></div>
    </dl>
    <p class="verdict" role="status">
      match batches.counted {
        none => "Fill the box, with no rejects."
        some(counted) => <Verdict counted={counted}/>
      }
    </p>
    if batches.is_box_full and game.kind.next() is some(next) {
      <button class="primary" on.click={game.choose(next)}>"Next: {next.title}"</button>
    }
  </section>
}

view Verdict(counted: Batch) {
  if not counted.is_over() {
    "Changing a fence calls off the batch."
  } else if counted.filled_the_box() {
    <strong class="good">"A perfect box!"</strong>
    if game.is_at_par {
      " No line could do it with fewer fences."
    } else if game.par is some(par) {
      " It can be done with {words.fence_count(par)}."
    }
  } else {
    "{counted.rejected} of {dozen} didn't fit. "
    if counted.has_stand_in() {
      "The stubborn exception took the last place, so that luck couldn't fill the box."
    } else if game.built.fences().is_empty() {
      "Try adding a fence."
    } else {
      "Follow the red strand to see why."
    }
  }
  if counted.is_over() and counted.last_time is some(packed) {
    " "
    <span class="last-time">"Last time: {packed} packed."</span>
  }
}
