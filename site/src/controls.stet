// The one button, the keys that stand in for it, and leaving the window or the page.
import browser
import ./game { Game }
import ./keeper
import ./sounds
import ./shop
import ./vault

type Holder = key(Text) | mouse | finger(Int)

fn holder_of(event: PointerEvent) -> Holder {
  if event.touch or event.pen { :finger(event.id) } else { :mouse }
}

// Only whatever opened the trap can close it.
var holder: Holder? = none

fn hold(by: Holder) {
  if vault.game.track.is_open() { return }
  @holder = by
  sounds.prepare()
  shop.open_trap()
}

fn let_go(by: Holder) {
  if @holder != by { return }
  @holder = none
  sounds.resume()
  shop.close_trap()
}

// The player didn't choose this moment to let go, so it costs no drop.
fn interrupt() {
  claim never uses Game.close_trap

  @holder = none
  shop.put_back()
}

// A key that's let go in another window is never reported.
task notice_leaving {
  loop {
    await Window.wait_for(["blur", "visibilitychange"])
    interrupt()
  }
}

task ask_before_leaving {
  window.on_beforeunload(event => ask_if_play_would_be_lost(event))
}

// The player may stay, so the browser's question interrupts them as any dialog does.
fn ask_if_play_would_be_lost(event: BeforeUnloadEvent) {
  claim never uses Game.close_trap

  interrupt()

  // A falling handful may be the one that solves the purse, and then its score has to be kept.
  shop.land_now()

  // This is how a page has the browser ask.
  if vault.game.is_under_way() or keeper.is_at_risk { event.prevent_default() }
}

pub fn hold_key(event: KeyEvent) {
  // Once a result shows, a fresh press is left to the button that has the focus.
  if shop.stage is not :in_play and not event.repeat { return }
  event.prevent_default()
  if not event.repeat { hold(:key(event.key)) }
}

pub fn let_go_of_key(event: KeyEvent) {
  // Otherwise Space would also press whichever button has the focus.
  if @holder == Holder.key(event.key) { event.prevent_default() }
  let_go(:key(event.key))
}

pub view TrapButton() {
  <button
    id="trap"
    class="plain"
    class.held={vault.game.track.is_open()}
    on.pointerdown={if event.button == 0 { hold(holder_of(event)) }}
    // With this handler, the button hears of a pointer that's let go outside it.
    on.pointermove={}
    on.pointerup={let_go(holder_of(event))}
    // A mouse sends no pointerup until all of its buttons are up.
    on.mouseup={if event.button == 0 { let_go(:mouse) }}
    on.pointercancel={if @holder == holder_of(event) { interrupt() }}
    on.contextmenu={event.prevent_default()}
    on.keydown.enter={hold_key(event)}
  >
    if shop.caught is some(handful) {
      "Let go to drop {handful.size().with_noun("coin", "coins")}"
    } else if vault.game.track.is_open() {
      "Keep holding…"
    } else if not vault.game.can_pay() {
      "No more drops"
    } else {
      "Hold to open the trap"
      <kbd aria-hidden="true">"Space"</kbd>
    }
  </button>
}
