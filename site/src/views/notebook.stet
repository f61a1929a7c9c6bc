// The notebook: each story as far as you've ever heard it, and the connections between them.
import icons { Icon }
import widgets/dialog
import ../game
import ../memory
import ../rules/cast { Person, passengers }
import ../script/connections { Connection, finding }
import ../script/epilogues { epilogue, lead }
import ../script/stories { story }
import ./overlay { Overlay }

// The notebook lies over whatever has its button, and goes when that does.
pub view NotebookButton() {
  var is_open = false

  <button on.click={@is_open = true}><Icon name={icons.book_open}/>"Notebook"</button>
  if @is_open { <NotebookDialog on.close={@is_open = false}/> }
}

view NotebookDialog(on.close) {
  live finished = passengers.count(person => memory.notebook.is_finished(person))
  live made = Connection.all.count(it => memory.notebook.connections.has(it))

  action ask_to_forget() {
    skip if running

    is_sure = await dialog.confirm(
      "Forget everything?",
      detail: "This empties your notebook and drops your night, in every tab. Your settings stay.",
      accept: "Forget it all",
      decline: "Keep it",
      is_destructive: true,
    )
    if not is_sure { return }
    memory.forget_everything()
    await on.close()
  }

  <Overlay title="Your notebook" on.close={on.close()}>
    <p class="counts">
      <span>"{@finished} of {passengers.size} stories finished"</span>
      <span>"{@made} of {Connection.all.size} connections made"</span>
    </p>
    <ul class="entries" aria-label="Stories">
      for person in passengers { <Entry person={person}/> }
    </ul>
    <h3>"Connections"</h3>
    <ul class="links">
      for connection in Connection.all {
        if memory.notebook.connections.has(connection) {
          <li class="made">{finding(connection)}</li>
        } else {
          <li class="missing">{connection.hint()}</li>
        }
      }
    </ul>
    <button class="forget" on.click={ask_to_forget()}>
      <Icon name={icons.eraser}/>
      "Forget everything"
    </button>
  </Overlay>
}

view Entry(person: Person) {
  live is_finished = memory.notebook.is_finished(person)

  <li class="entry voice-{person.name}" class.finished={@is_finished}>
    <small>{person.title}</small>
    if memory.notebook.bookmarks.get(person) is some(mark) {
      title = epilogue(person).title
      <h3>{title}</h3>
      <p>
        for place, phrase in story(person)[..mark.phrases] key place {
          if memory.notebook.has_phrase(person, place) {
            <span class="phrase">"{phrase.text} "</span>
          } else if place == 0 or memory.notebook.has_phrase(person, place - 1) {
            <span class="gap">"(you dozed) "</span>
          }
        }
      </p>
      if not @is_finished {
        <button aria-label="Pick it up: {title}" on.click={game.pick_up(person)}>
          <Icon name={icons.bookmark}/>
          "Pick it up"
        </button>
      }
    } else {
      <p class="lead">{lead(person)}</p>
    }
  </li>
}
