// The notebook's letters, each of which asks for a duet.
import ../paint/colors
import ../rules/duet { Pair }
import ../rules/requests { Recording }
import ../state/listener
import ../state/recorder
import ./letter { Letter }

data Mail { words: Text, sender: Text }

const post: List<Mail> = [
  Mail {
    words: "My grandmother swore she once heard these two at once. Nobody believed her.",
    sender: "Ida Pell, postmistress",
  },
  Mail {
    words: "I've written one part of a duet from each, and must know if they fit.",
    sender: "Otis Crane, organist",
  },
  Mail {
    words: "My class says that these two can never meet. Please prove them wrong.",
    sender: "Miss Okafor, the schoolhouse",
  },
  Mail {
    words: "We've five minutes of air to fill on Sunday. These two would do nicely.",
    sender: "Ray Dunn, county radio",
  },
  Mail {
    words: "They'll meet only once in 221 years, and I'd hate to sleep through it.",
    sender: "Dr. Amaya Voss, retired",
  },
  Mail {
    words: "We can't agree on a song for the wedding, so we'd like both.",
    sender: "June and Teo",
  },
]

pub view Duets() {
  to_come = listener.county.duets.size - recorder.letters.size

  <ul class="letters">
    for pair in recorder.letters key "{pair.first.name}-{pair.second.name}" {
      <Request pair={pair} mail={mail_for(pair)}/>
    }
  </ul>
  if to_come > 0 {
    <p class="to-come">
      "{to_come.with_noun("letter is", "letters are")} still to come. One arrives when you know the "
      "cycles of two broods that sing together."
    </p>
  }
}

// A duet that a reserve has made takes the next letter, so that the others keep theirs.
fn mail_for(pair: Pair) -> Mail {
  duets = listener.atlas.county.duets
  post[(duets.find_where(duet => duet.pair() == pair) else duets.size) % post.size]
}

view Request(pair: Pair, mail: Mail) {
  found = recorder.successes.first_where(it => it.pair == pair)

  <Letter
    id="duet-{pair.first.name}-{pair.second.name}"
    sender={mail.sender}
    is_answered={found is not none}
    outcome={describe_takes(recorder.takes_of(pair), found)}
    on.record={recorder.record(pair)}
    on.revisit={if found is some(recording) { recorder.revisit(recording.spot, recording.year) }}
  >
    view title() {
      <span style.color={colors.ink(pair.first)}>{pair.first.title}</span>
      " & "
      <span style.color={colors.ink(pair.second)}>{pair.second.title}</span>
    }
    view words() { {mail.words} }
  </Letter>
}

fn describe_takes(takes: [Recording], found: Recording?) -> Text {
  if found is some(recording) {
    earlier = takes.find(recording) else panic("a success is one of its pair's takes")
    return "Recorded in {recording.year}, on take {earlier + 1}."
  }

  "Take {takes.size}: {explain_miss(takes.last() else return "")}"
}

fn explain_miss(recording: Recording) -> Text {
  county = listener.county
  on_tape = match recording.take_in(county) {
    :only(species) => "only the {species.title} was singing there in {recording.year}."
    else => "neither was singing there in {recording.year}."
  }

  singers = [recording.pair.first, recording.pair.second]
  if singers.all(species => county.brood(species).rhythm.is_due(recording.year)) {
    "{on_tape} The year is right, so put the ring's center on woods that they share."
  } else {
    "{on_tape} Look on the dial for a year when both are due."
  }
}
