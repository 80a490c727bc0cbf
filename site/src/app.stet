import ./coaching { Hint, Retort, TrickList }
import ./stage { Stage }
import ./wax_count { WaxCount }

view Page() {
  <main class="dark">
    <div class="stage">
      <Stage/>
      <header><h1>"Teasing the Candles"</h1><Hint/></header>
      <Retort/>
    </div>
    <footer><TrickList/><WaxCount/></footer>
  </main>
}
