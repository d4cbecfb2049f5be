import ./controls { TrapButton }
import ./machine { Machine }

view Page() {
  <main
    class="dark"
    on.keydown.space={controls.hold_key(event)}
    on.keyup={controls.let_go_of_key(event)}
  >
    <header>
      <h1>"The Coin That " <em>"Rings False"</em></h1>
    </header>
    <div class="stage"><Machine/></div>
    <div class="front"><TrapButton/></div>
  </main>
}
