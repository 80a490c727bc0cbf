// How to play, and the rules that the room keeps.
import widgets/dialog
import widgets/shortcuts
import ./toolbar

pub view Help(on.close) {
  <dialog.Dialog class="dark help" aria-label="How to play" on.close={on.close()}>
    <h2 tabindex="-1" autofocus>"How to play"</h2>
    <ul>
      <li><b>"Wave"</b> " through a flame to lean it, or swipe quickly to blow it out."</li>
      <li><b>"Tap"</b> " a flame to pinch it out."</li>
      <li>
        <b>"Press and hold"</b>
        " in the air to strike a match. Touch it to white smoke, or just hold it close to a wick. "
        "That's enough to light it."
      </li>
      <li><b>"Drag"</b> " a candle to carry it, or the villain to move his shadow."</li>
    </ul>
    <p>
      "Fire only travels along smoke that's unbroken and still white. Smoke that has turned thin and "
      "blue is too lean to burn."
    </p>
    <h3>"The duel"</h3>
    <p>
      <b>"Challenge the villain"</b>
      ", with the swords or D, and he'll blow your candles out. You win if one is lit at midnight, "
      "90 seconds away, and lose if they're all out for 3 seconds."
    </p>
    <ul>
      <li><b>"Score"</b> " a point by relighting one that he blew out, from high on its smoke."</li>
      <li>"You have " <b>"five matches"</b> " of 3 seconds each. After that, carry a flame."</li>
      <li><b>"Snatch"</b> " a candle away while he draws breath, and he'll miss."</li>
      <li><b>"Scorch"</b> " him by holding a flame to his paper, and he'll cower."</li>
    </ul>
    <p>"Your best is your highest score in a win without slow motion. This help pauses a duel."</p>
    <h3>"With a keyboard"</h3>
    <p>"The arrows move your finger, Shift makes it a swipe, and Space presses."</p>
    <shortcuts.Sheet commands={toolbar.commands}/>
    <footer><button class="primary" on.click={on.close()}>"Back to the table"</button></footer>
  </dialog.Dialog>
}
