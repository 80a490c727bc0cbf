import ./stage { Stage }
import ./wax_count { WaxCount }

view Page() {
  <main class="dark">
    <div class="stage">
      <Stage/>
      <header><h1>"Teasing the Candles"</h1></header>
    </div>
    <footer><WaxCount/></footer>
  </main>
}
