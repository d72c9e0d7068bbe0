// A letter or a petition, with the button that records a take for it.
import icons { Icon }
import ../state/listener

pub view RequestCard(
  title: view(),
  words: view(),
  sender: Str,
  is_answered: Bool,
  outcome: Str,
  on.record,
  on.revisit,
  ...li,
) {
  <li class.answered={is_answered} ...>
    <h2>title()</h2>
    <blockquote>"“" words() "”"<small>{sender}</small></blockquote>
    <div class="recorder">
      <button
        class="small"
        class.primary={not is_answered}
        on.click={if is_answered { on.revisit() } else { on.record() }}
      >
        if is_answered {
          <Icon name={icons.headphones}/>
          "Listen again"
        } else {
          <Icon name={icons.mic}/>
          "Record here in {listener.year}"
        }
      </button>
      if not is_answered {
        <small>"Only the plot under the ring's center is recorded."</small>
      }
    </div>
    <p class="outcome" role="status">{outcome}</p>
  </li>
}
