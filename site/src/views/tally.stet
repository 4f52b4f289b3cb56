// The card that runs a batch and counts it.
import icons { Icon }
import ../game
import ../rules/batch { Batch, dozen }

pub view Tally() {
  <section class="tally">
    <button
      class="primary"
      on.click={if game.is_riding { game.skip_to_end() } else { game.run_batch() }}
    >
      <Icon name={if game.is_riding { icons.fast_forward } else { icons.play }}/>
      if game.is_riding { "Skip to the end" } else { "Run a batch of {dozen}" }
    </button>
    <dl>
      <div><dt>"Packed"</dt><dd class="good">"{game.counted?.packed else 0}"</dd></div>
      <div><dt>"Rejected"</dt><dd class="bad">"{game.counted?.rejected else 0}"</dd></div>
      <div><dt>"To come"</dt><dd>"{game.counted?.to_come else dozen}"</dd></div>
    </dl>
    <p class="verdict" role="status">
      match game.counted {
        none => "Fill the box, with no rejects."
        some(counted) => <Verdict counted={counted}/>
      }
    </p>
  </section>
}

view Verdict(counted: Batch) {
  if not counted.is_over() {
    "Changing a fence calls off the batch."
  } else if counted.filled_the_box() {
    <strong class="good">"A perfect box!"</strong>
  } else {
    "{counted.rejected} of {dozen} didn't fit. Follow the red strand to see why."
  }
}
