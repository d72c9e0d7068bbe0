// The notebook's letters, each of which asks for a duet.
import icons { Icon }
import ../paint/colors
import ../rules/duet { Pair }
import ../rules/requests { Recording }
import ../state/listener
import ../state/recorder

data Letter { words: Text, sender: Text }

const post: List<Letter> = [
  Letter {
    words: "My grandmother swore she once heard these two at once. Nobody believed her.",
    sender: "Ida Pell, postmistress",
  },
  Letter {
    words: "I've written one part of a duet from each, and must know if they fit.",
    sender: "Otis Crane, organist",
  },
  Letter {
    words: "My class says that these two can never meet. Please prove them wrong.",
    sender: "Miss Okafor, the schoolhouse",
  },
  Letter {
    words: "We've five minutes of air to fill on Sunday. These two would do nicely.",
    sender: "Ray Dunn, county radio",
  },
  Letter {
    words: "They'll meet only once in 221 years, and I'd hate to sleep through it.",
    sender: "Dr. Amaya Voss, retired",
  },
  Letter {
    words: "We can't agree on a song for the wedding, so we'd like both.",
    sender: "June and Teo",
  },
]

pub view Duets() {
  to_come = listener.county.duets.size - recorder.letters.size

  <ul class="letters">
    for pair in recorder.letters key "{pair.first.name}-{pair.second.name}" {
      <Request pair={pair} letter={letter_for(pair)}/>
    }
  </ul>
  if to_come > 0 {
    <p class="to-come">
      "{to_come.with_noun("letter is", "letters are")} still to come. One arrives when you know the "
      "cycles of two broods that sing together."
    </p>
  }
}

// A duet that a reserve has made takes the next letter, so that the others keep theirs.
fn letter_for(pair: Pair) -> Letter {
  duets = listener.atlas.county.duets
  post[(duets.find_where(duet => duet.pair() == pair) else duets.size) % post.size]
}

view Request(pair: Pair, letter: Letter) {
  takes = recorder.takes_of(pair)
  found = recorder.successes.first_where(it => it.pair == pair)

  <li id="duet-{pair.first.name}-{pair.second.name}" class.answered={found is not none}>
    <h2>
      <span style.color={colors.ink(pair.first)}>{pair.first.title}</span>
      " & "
      <span style.color={colors.ink(pair.second)}>{pair.second.title}</span>
    </h2>
    <blockquote>"“{letter.words}”"<small>{letter.sender}</small></blockquote>
    <button
      class="small"
      class.primary={found is none}
      on.click={
        if found is some(recording) { recorder.revisit(recording) } else { recorder.record(pair) }
      }
    >
      if found is none {
        <Icon name={icons.mic}/>
        "Record here in {listener.year}"
      } else {
        <Icon name={icons.headphones}/>
        "Listen again"
      }
    </button>
    <p class="outcome" role="status">
      if found is some(recording) {
        earlier = takes.find(recording) else panic("a success is one of its pair's takes")
        "Recorded in {recording.year}, on take {earlier + 1}."
      } else if takes.last() is some(latest) {
        "Take {takes.size}: {explain_miss(latest)}"
      }
    </p>
  </li>
}

fn explain_miss(recording: Recording) -> Text {
  county = listener.county
  on_tape = match recording.take_in(county) {
    :only(species) => "only the {species.title} was singing there in {recording.year}."
    else => "neither was singing there in {recording.year}."
  }

  singers = [recording.pair.first, recording.pair.second]
  if singers.all(species => county.brood(species).rhythm.is_due(recording.year)) {
    "{on_tape} The year is right, so put the ring's center on woods that they share."
  } else {
    "{on_tape} Look on the dial for a year when both are due."
  }
}
