// The notebook's petitions, each of which asks for a brood where it has fallen silent.
import ../paint/colors
import ../rules/land { middle_of }
import ../rules/petition { Petition }
import ../state/county
import ../state/recorder
import ../state/viewpoint
import ./request { RequestCard }

data Petitioner { name: Text, perch: Text }

const petitioners: List<Petitioner> = [
  Petitioner { name: "Hattie Boone, beekeeper", perch: "porch" },
  Petitioner { name: "Walter Eng, night watchman", perch: "window" },
  Petitioner { name: "Lula Reyes, seamstress", perch: "back step" },
]

pub view Petitions() {
  to_come = county.atlas.petitions.size - recorder.petitions.size

  <section id="petitions" aria-label="Petitions">
    <h2>"Petitions"</h2>
    <ul>
      for i, petition in county.atlas.petitions key i {
        if recorder.petitions.has(petition) {
          <PetitionCard petition={petition} from={petitioners[i]}/>
        }
      }
    </ul>
    if to_come > 0 {
      <p class="to-come">
        "{to_come.with_noun("petition is", "petitions are")} still to come. One arrives when you know "
        "its brood's cycle."
      </p>
    }
  </section>
}

view PetitionCard(petition: Petition, from: Petitioner) {
  species = petition.species

  <RequestCard id="petition-{species.name}" sender={from.name} request={:petition(petition)}>
    view title() {
      <span style.color={colors.ink(species)}>{species.title}</span>
    }
    view words() {
      "Let me hear the {species.title} from "
      <button
        class="link"
        aria-label="Walk to my {from.perch}"
        on.click={viewpoint.walk_to(middle_of(petition.spot))}
      >
        "my {from.perch}"
      </button>
      " in the {petition.decade()}s."
    }
  </RequestCard>
}
