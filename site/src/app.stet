import widgets/shortcuts
import ./coaching { Hint, Retort, TrickList }
import ./help { Help }
import ./keyboard
import ./stage { Stage }
import ./toolbar { Toolbar }
import ./wax_count { WaxCount }

var listener = shortcuts.Listener()

view Page() {
  <main
    class="dark"
    on.keydown={
      if @listener.press(event, toolbar.commands) is some(command) { toolbar.run(command) }
      keyboard.key_down(event)
    }
    on.keyup={keyboard.key_up(event)}
  >
    <div class="stage">
      <Stage/>
      <header><div><h1>"Teasing the Candles"</h1><Hint/></div><Toolbar/></header>
      <Retort/>
    </div>
    <footer><TrickList/><WaxCount/></footer>
    if toolbar.shows_help { <Help on.close={toolbar.close_help()}/> }
  </main>
}
