// What's said back to a remark of yours. Most retorts repeat the gist of the last phrase heard.
import ../rules/cast { Person }
import ../rules/phrase { Phrase }
import ../rules/utterance { Reading }
import ./thoughts { thoughts }

// The person's reply to the thought with this number, if it calls for one from them. The gist is
// all that this can know of what anyone else has said. `is_in_story` is whether your remark
// followed a phrase of the person's own story.
pub fn reply(
  number: Int,
  reading: Reading,
  person: Person,
  gist: Text?,
  is_in_story: Bool,
) -> Phrase? {
  require 0 <= number < thoughts.size
  claim never panics

  Phrase(try reply_text(number, reading, person, gist, is_in_story))
}

fn reply_text(
  number: Int,
  reading: Reading,
  person: Person,
  gist: Text?,
  is_in_story: Bool,
) -> Text? {
  match reading {
    :answer(asker) if person == asker => {
      if is_in_story and thoughts[number].story_reply_by(person) is some(text) { return text }
      thoughts[number].reply_by(person)
    }
    :change_of_subject(reminded) if person == reminded => {
      pickup = try thoughts[number].pickup
      if gist is some(words) { "{dismissal(person, words)} {pickup}" } else { pickup }
    }
    :interruption(victim) if person != victim and person != :quiet => {
      words = gist else return baffled(person)
      puzzled(person, words, number)
    }
    else => none
  }
}

// What someone says on trying to make sense of your interruption. Each talker has a few ways, and
// takes them in turn by `count`.
fn puzzled(person: Person, gist: Str, count: Int) -> Text {
  ways: List<Text> = match person {
    :pomfret => [
      "I fail to see what that has to do with {gist}.",
      "A bold thing to say about {gist}.",
    ]
    :teo => ["Sorry, is that about {gist}? I'm lost.", "Oh. I'd never thought of {gist} like that."]
    :captain => ["That is no way to talk about {gist}.", "That has no bearing on {gist}."]
    else => ["Fancy saying that about {gist}.", "You do feel strongly about {gist}, dear."]
  }

  ways[count.floor_mod(ways.size)]
}

// What they say if there was nothing to take it as being about.
table baffled(person: Person) -> Str {
  :pomfret => "Well, really."
  :teo     => "Oh. Um. Right."
  :captain => "Man overboard."
  else     => "Goodness me."
}

// How someone puts the old subject aside, when you've given them a better one.
fn dismissal(person: Person, gist: Str) -> Text {
  match person {
    :pomfret => "Never mind {gist}."
    :teo => "Leaving {gist} aside…"
    :captain => "Enough about {gist}."
    else => "We'll come back to {gist}."
  }
}
