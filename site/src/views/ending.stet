// The last station: whose stories were finished, and what came of them.
import widgets/tabs
import ../game
import ../rules/cast { Person, passengers }
import ../rules/outcome { fate, possible_connections }
import ../script/connections { finding }
import ../script/epilogues { epilogue }
import ./name_tags { StoryBar }
import ./notebook { NotebookButton }
import ./review { EveryWord, Timing }

table Part   | title: Str {
  stories    | "The stories"
  timing     | "Your timing"
  every_word | "Every word"
}

pub view Ending() {
  var part = Part.stories

  <section class="ending">
    <header>
      // The heading takes the focus, so that one last press of Space can't start another night.
      <h2 tabindex="-1" autofocus>{outcome.headline(game.journey.record)}</h2>
      <div class="onward">
        <NotebookButton/>
        <button class="primary large" on.click={game.board()}>"Ride again"</button>
      </div>
    </header>
    <tabs.Tabs
      id="night"
      aria-label="The night"
      items={Part.all}
      selected={@part}
      on.select={@part = value}
    >
      view label(choice) { "{choice.title}" }
    </tabs.Tabs>
    <tabs.Panel id="night">
      match @part {
        :stories => <Stories/>
        :timing => <Timing/>
        :every_word => <EveryWord/>
      }
    </tabs.Panel>
  </section>
}

view Stories() {
  live connections = outcome.connections(game.journey.record)

  <ul class="stories">
    for person in passengers { <Story person={person}/> }
  </ul>
  <h3>"Connections made: {@connections.size} of {possible_connections}"</h3>
  <ul class="connections">
    for connection in @connections { <li>{finding(connection)}</li> }
  </ul>
  if @connections.size < possible_connections {
    <p class="more">
      "These people have more in common than they know. They can only find it out from words that "
      "were finished, and that they were aboard to hear."
    </p>
  }
}

view Story(person: Person) {
  live ending = fate(game.journey.record, person)

  <li class="story voice-{person.name}" class.finished={@ending == :finished}>
    <small>{person.title}</small>
    <h3>
      if @ending == :untold { "Never told" } else { "{epilogue(person).title}" }
    </h3>
    <StoryBar person={person}/>
    <p>
      match @ending {
        :finished => "{epilogue(person).summary}"
        :broken_off(some(words)) => "Unfinished. It got as far as “{words}”"
        :broken_off(none) => "Cut off in the very first phrase."
        :untold => "{epilogue(person).hint}"
      }
    </p>
  </li>
}
