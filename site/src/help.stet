// How to play, and the rules that the room keeps.
import widgets/dialog
import widgets/shortcuts
import ./toolbar

pub view Help(on.close) {
  <dialog.Dialog class="dark help" aria-label="How to play" on.close={on.close()}>
    <h2 tabindex="-1" autofocus>"How to play"</h2>
    <ul>
      <li><b>"Wave"</b> " through a flame to lean it, or swipe quickly to blow it out."</li>
      <li><b>"Tap"</b> " a flame to pinch it out."</li>
      <li>
        <b>"Press and hold"</b>
        " in the air to strike a match. Touch it to white smoke, or to a wick."
      </li>
      <li><b>"Drag"</b> " a candle to carry it, or the villain to move his shadow."</li>
    </ul>
    <p>
      "Fire only travels along smoke that's unbroken and still white. Smoke that has turned thin and "
      "blue is too lean to burn."
    </p>
    <h3>"With a keyboard"</h3>
    <p>"The arrows move your finger, Shift makes it a swipe, and Space presses."</p>
    <shortcuts.Sheet commands={toolbar.commands}/>
    <footer><button class="primary" on.click={on.close()}>"Back to the table"</button></footer>
  </dialog.Dialog>
}
