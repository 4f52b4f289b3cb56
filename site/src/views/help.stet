// How the game works.
import icons { Icon }
import widgets/dialog

pub view Help() {
  var is_open = false

  <button class="ghost small" on.click={@is_open = true}>
    <Icon name={icons.book_open}/>"How it works"
  </button>
  if @is_open {
    <dialog.Dialog class="help" aria-label="How it works" on.close={@is_open = false}>
      // With the focus on its button, a help that's taller than the screen would open at its end.
      <h2 tabindex="-1" autofocus>"How it works"</h2>
      <p>
        <strong>"The job."</strong>
        " Chocolates drop onto the belt any way around, and the box takes them only one way."
        " Add fences until they all fit, and run a batch."
      </p>
      <p>
        <strong>"A fence."</strong>
        " The belt presses a piece against it, and the piece rolls whichever way brings its gold"
        " balance point closer, until it's on a flat side. The curled tip lays that side along the"
        " belt. So pieces that leave on the same side are alike from then on."
      </p>
      <p>
        <strong>"The braid."</strong>
        " Height shows how a piece is turned. The first fence gathers the 360 starting angles into a"
        " strand for each lettered side, whatever its slant. Each later fence can twist strands"
        " together. You want one rope, and it must end exactly on the green line. A rejected rope's"
        " label says how many degrees off it is."
      </p>
      <p>
        <strong>"The stubborn exception."</strong>
        " The red strand is the thinnest one that's still rejected. One of its pieces rides last in"
        " every new dozen, so you can't win by luck."
      </p>
      <p>
        <strong>"Same dozen again."</strong>
        " To see whether a change helped, this button drops the latest batch's pieces once more, in"
        " the same order and at the same angles. The verdict says how many were packed last time."
        " If only luck would fill the box, the stubborn exception takes the last place. Choosing"
        " another chocolate, reshaping this one or reloading forgets the dozen."
      </p>
      <p>
        <strong>"The chart."</strong>
        " Press Chart under a station to see what every slant would do there. A row is the pieces"
        " that leave the fence before on one side, and a cell is the side that they'd settle on here."
        " A tick means that they'd be packed, with the later fences as they stand. Rows that share a"
        " letter merge into one rope, and the totals give the ropes and the angles packed. Point at a"
        " column, or use the arrow keys, to preview it in the braid. Press it, or Enter, to build it."
        " Escape closes the chart."
      </p>
      <p>
        <strong>"Stars."</strong>" A full box earns silver, or gold if you used the fewest fences."
      </p>
      <footer>
        <button class="primary" on.click={@is_open = false}>"Back to the belt"</button>
      </footer>
    </dialog.Dialog>
  }
}
