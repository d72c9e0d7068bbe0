// The first thing that's shown. Its button is also the click that a browser wants before any sound.
import icons { Icon }
import widgets/dialog { Dialog }
import ../state/county
import ../state/sound_switch

pub view Welcome(on.close) {
  <Dialog class="welcome" aria-label="Welcome" on.close={on.close()}>
    <p class="eyebrow">"{county.atlas.name}, 1900 to 2040"</p>
    <h2>"The Year They Sing"</h2>
    <p class="lead">
      "Six broods of cicadas are hidden under these woods. Each waits 13 or 17 years, comes up all "
      "at once, and sings for a single summer."
    </p>
    <ul>
      <li>
        <Icon name={icons.ear}/>
        <span><b>"Listen. "</b>"Drag the map to walk, and zoom in to hear single insects."</span>
      </li>
      <li>
        <Icon name={icons.history}/>
        <span><b>"Count. "</b>"Turn the dial to find the years when each brood returns."</span>
      </li>
      <li>
        <Icon name={icons.pencil}/>
        <span>
          <b>"Sketch. "</b>
          "Trace its ground. It only sings where the trees have stood since it last came up."
        </span>
      </li>
      <li>
        <Icon name={icons.music}/>
        <span><b>"Predict. "</b>"Go to the place and the year where two will sing together."</span>
      </li>
    </ul>
    <footer>
      <button
        class="primary"
        autofocus
        on.click={
          sound_switch.switch_on()
          on.close()
        }
      >
        <Icon name={icons.headphones}/>
        "Start listening"
      </button>
      <button class="ghost" on.click={on.close()}>"Play without sound"</button>
    </footer>
  </Dialog>
}
