// How to play.
import widgets/dialog
import ./coin { Coin }
import ./evidence { Mark }
import ./geometry { Point }
import ./poses { Pose }
import ./run { starting_drops }

pub view Help(children: view(), on.close) {
  <dialog.Dialog aria-labelledby="help-title" class="help" on.close={on.close()}>
    <h2 id="help-title" tabindex="-1" autofocus>"How to play"</h2>
    <p>
      <strong>"Hold the button or Space"</strong>
      " to open the trap. It catches each coin that passes the arrow. "
      <strong>"Let go"</strong>
      " to drop them together. A clean ripple means all are good, and a jagged one means at least one is a fake."
      " In a day or a run, an exposed fake is nailed to the counter, and the trap catches nothing from its empty place."
    </p>
    <ul>
      <Sample mark={:unknown} meaning="Could be either"/>
      <Sample mark={:good} meaning="Proved good"/>
      <Sample mark={:fake} meaning="Proved fake"/>
      <li>
        <svg viewBox="0 0 64 64" aria-hidden="true">
          <path d="M 4 38 l 8 -12 8 12 8 -12 8 12 8 -12 8 12 8 -12"/>
        </svg>
        "A fake is along here"
      </li>
    </ul>
    <p>
      <strong>"Expose every fake in as few drops as you can."</strong>
      " There’s no clock, but each drop speeds up the track. A handful tells you most when the dial is near 50%."
    </p>
    <p>
      "Par can always be made, wherever the fakes are. It earns three stars, and up to two drops more earn two. A purse that you solve with a hint sets no record."
    </p>
    <p>
      <strong>"A run"</strong>
      " is purse after purse on one stock of drops, and its score is the number that you solve. You start with {starting_drops} drops, and each handful costs one. Each purse pays in its par in week 1, and one less each week after, but always at least 1."
    </p>
    <p>
      "If your last drop leaves a purse unsolved, the shop closes. There are no hints or stars in a run. This browser keeps it, so you can leave or play a day, and come back."
    </p>
    children()
    <button class="primary" on.click={on.close()}>"Back to the counter"</button>
  </dialog.Dialog>
}

view Sample(mark: Mark, meaning: Str) {
  <li>
    <svg viewBox="0 0 64 64" aria-hidden="true">
      <Coin
        number={7}
        mark={mark}
        pose={Pose { center: Point { x: 32.0, y: 32.0 }, radius: 30.0 }}
      />
    </svg>
    {meaning}
  </li>
}
