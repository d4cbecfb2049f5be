import ./machine { Machine }

view Page() {
  <main class="dark">
    <header>
      <h1>"The Coin That " <em>"Rings False"</em></h1>
    </header>
    <div class="stage"><Machine/></div>
    <div class="front"></div>
  </main>
}
