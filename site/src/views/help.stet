// How to play, for someone who has already begun.
import widgets/dialog { Dialog }
import widgets/shortcuts
import ../state/keys

pub view Help(on.close) {
  <Dialog class="help" aria-label="How to play" on.close={on.close()}>
    <header>
      <h2>"How to play"</h2>
      <button class="small" on.click={on.close()}>"Close"</button>
    </header>
    <p>
      <b>"The ring is your earshot. "</b>
      "It bristles on the side that a chorus comes from. Drag or click the map to walk, and scroll "
      "or pinch to zoom. Stop for a moment in a year, and what you hear is noted down."
    </p>
    <p>
      <b>"A brood keeps its cycle exactly, "</b>
      "and sings only where trees have stood ever since it last came up. A fire, an axe or a dam "
      "silences that ground until the trees have been back for a whole cycle."
    </p>
    <p>
      <b>"A brood's territory is all the ground where it sings in any year. "</b>
      "One year's chorus may be too little of it, so listen in others as you sketch."
    </p>
    <p>
      <b>"Each brood has a line on the dial. "</b>
      "Solid dots are years when you heard it, and rings are years when you expect it. For a duet, "
      "find two marks in the same year, and stand on woods that both broods hold."
    </p>
    <h3>"Keys"</h3>
    <p>"On the map, the arrows walk, + and − zoom, and Space shades while you're sketching."</p>
    <shortcuts.Sheet commands={keys.commands}/>
  </Dialog>
}
