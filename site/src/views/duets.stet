// The notebook's letters, each of which asks for a duet.
import ../paint/colors
import ../rules/duet { Pair }
import ../state/recorder
import ../state/woods
import ./request { RequestCard }

data Writer { words: Text, name: Text }

const writers: List<Writer> = [
  Writer {
    words: "My grandmother swore she once heard these two at once. Nobody believed her.",
    name: "Ida Pell, postmistress",
  },
  Writer {
    words: "I've written one part of a duet from each, and must know if they fit.",
    name: "Otis Crane, organist",
  },
  Writer {
    words: "My class says that these two can never meet. Please prove them wrong.",
    name: "Miss Okafor, the schoolhouse",
  },
  Writer {
    words: "We've five minutes of air to fill on Sunday. These two would do nicely.",
    name: "Ray Dunn, county radio",
  },
  Writer {
    words: "They'll meet only once in 221 years, and I'd hate to sleep through it.",
    name: "Dr. Amaya Voss, retired",
  },
  Writer {
    words: "We can't agree on a song for the wedding, so we'd like both.",
    name: "June and Teo",
  },
]

pub view Duets() {
  to_come = woods.with_reserves.duets.size - recorder.letters.size

  <ul class="letters">
    for pair in recorder.letters key "{pair.first.name}-{pair.second.name}" {
      <LetterCard pair={pair} from={writer_of(pair)}/>
    }
  </ul>
  if to_come > 0 {
    <p class="to-come">
      "{to_come.with_noun("letter is", "letters are")} still to come. One arrives when you know the "
      "cycles of two broods that sing together."
    </p>
  }
}

// A duet that a reserve has made takes the next writer, so that the others keep theirs.
fn writer_of(pair: Pair) -> Writer {
  duets = woods.without_reserves.duets
  writers[(duets.find_where(duet => duet.pair() == pair) else duets.size) % writers.size]
}

view LetterCard(pair: Pair, from: Writer) {
  <RequestCard
    id="duet-{pair.first.name}-{pair.second.name}"
    sender={from.name}
    request={:letter(pair)}
  >
    view title() {
      <span style.color={colors.ink(pair.first)}>{pair.first.title}</span>
      " & "
      <span style.color={colors.ink(pair.second)}>{pair.second.title}</span>
    }
    view words() { {from.words} }
  </RequestCard>
}
