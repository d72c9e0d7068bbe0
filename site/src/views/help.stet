// How to play, for someone who has already begun.
import widgets/dialog { Dialog }
import widgets/shortcuts
import ../rules/reserve { fund }
import ../rules/years { last_year }
import ../state/keys

pub view Help(on.close) {
  <Dialog class="help" aria-label="How to play" on.close={on.close()}>
    <header>
      <h2>"How to play"</h2>
      <button class="small" on.click={on.close()}>"Close"</button>
    </header>
    <p>
      <b>"The ring is your earshot. "</b>
      "It bristles on the side that a chorus comes from. Drag or click the map to walk, and scroll "
      "or pinch to zoom. Stop for a moment in a year, and what you hear is noted down."
    </p>
    <p>
      <b>"To hear a brood again, "</b>
      "open its entry and press “Play its call”, in any year and place. One insect calls for ten "
      "seconds, while the woods are turned down. It's only a sample, so it's never noted or recorded."
    </p>
    <p>
      <b>"A brood keeps its cycle exactly, "</b>
      "and sings only where trees have stood ever since it last came up. A fire, an axe or a dam "
      "silences that ground until the trees have been back for a whole cycle."
    </p>
    <p>
      <b>"A brood's territory is all the ground where it sings in any year. "</b>
      "One year's chorus may be too little of it, so listen in others as you sketch."
    </p>
    <p>
      <b>"Each brood has a line on the dial. "</b>
      "Solid dots are years when you heard it, and rings are years when you expect it. For a duet, "
      "find two marks in the same year, and stand on woods that both broods hold."
    </p>
    <p>
      <b>"A reserve changes the woods' history. "</b>
      "Under Woods, plan one on the 5 by 5 plots round the ring's center, from the year on the dial "
      "onward. Woods that stand in it then are never farmed, logged or built on. Farmland and stumps "
      "have trees five years later, if not sooner. Streets already built, the river, the lake and the "
      "fire are unchanged. Where reserves overlap, the earliest counts."
    </p>
    <p>
      <b>"Each county gives you ${fund}. "</b>
      "A reserve costs $1 for each year from its own through {last_year}, so an early one is dear. Give "
      "one up, and you get it all back, and keep your notes, charts and takes."
    </p>
    <p>
      <b>"A petition asks for a brood where it would be silent. "</b>
      "There are three, and each arrives when you know its brood's cycle. Work out the year from its "
      "decade, found a reserve in time, and record on the marked plot in that year. A miss is free. "
      "The fund only just covers all three, and the survey is complete without them."
    </p>
    <p>
      <b>"Every take is judged on the land as it now is, "</b>
      "so a reserve can turn an old miss into a success, or bring two broods together in a new duet, "
      "for as long as you keep it. Sketches and charts go by the territory without reserves."
    </p>
    <h3>"Keys"</h3>
    <p>"On the map, the arrows walk, + and − zoom, and Space shades while you're sketching."</p>
    <shortcuts.Sheet commands={keys.commands}/>
  </Dialog>
}
