// A tag under each seat, with how much of that person's story has been heard.
import ../game
import ../rules/cast { Person }
import ../rules/mood { mood }
import ../rules/route { Station }
import ../script/stories { story }

const left_to_right: List<Person> = [:pomfret, :teo, :you, :quiet, :adair, :captain]

pub view NameTags() {
  <ul class="tags" aria-label="The company">
    for person in left_to_right { <NameTag person={person}/> }
  </ul>
}

view NameTag(person: Person) {
  live current = mood(game.journey, person)

  <li class="tag voice-{person.name} mood-{@current.name}" class.absent={not @current.is_present()}>
    <b>{person.title}</b>
    if person != :you { <StoryBar person={person}/> }
    <small>
      match @current {
        :not_yet_aboard => "{@current.caption} {Station.all[person.boards].title}"
        :listening
          if person.leaves < Int(Station.skerry) => "off at {Station.all[person.leaves].title}"
        else => "{@current.caption}"
      }
    </small>
  </li>
}

pub view StoryBar(person: Person) {
  live heard = game.journey.record.place(person)
  live length = story(person).size

  <span
    class="story-bar"
    role="progressbar"
    aria-label="{person.title}'s story"
    aria-valuenow={@heard}
    aria-valuemax={@length}
  >
    <span style.width="{@heard * 100 / @length}%"></span>
  </span>
}
