// The dialog for going to another county.
import widgets/dialog { Dialog }
import ../invent/atlas { CountyNumber, last_county }
import ../state/county
import ../state/listener

pub view Counties(on.close) {
  var wanted: CountyNumber? = county.number % last_county + 1

  fn go() {
    listener.travel_to(@wanted else return)
    on.close()
  }

  <Dialog aria-label="Another county" on.close={on.close()}>
    <form on.submit={go()}>
      <h2>"Another county"</h2>
      <p>
        "{county.atlas.name} is number {county.number}. Each county has its own land, "
        "territories and cycles. Your notes on this one are kept for when you come back."
      </p>
      <label>
        "County, from 1 to {last_county}"
        <input inputmode="numeric" autofocus value={edit @wanted}/>
      </label>
      <footer>
        <button type="button" on.click={on.close()}>"Stay here"</button>
        <button class="primary" disabled={@wanted is none}>"Go there"</button>
      </footer>
    </form>
  </Dialog>
}
