// The replies that repeat the gist of the last phrase heard. Each talker has a few, and takes them
// in turn by `count`.
import ../rules/cast { Person }

// What someone says on trying to make sense of your interruption.
pub fn puzzled(person: Person, gist: Str, count: Int) -> Text {
  ways: List<Text> = match person {
    :pomfret => [
      "I fail to see what that has to do with {gist}.",
      "A bold thing to say about {gist}.",
    ]
    :teo => ["Sorry, is that about {gist}? I'm lost.", "Oh. I'd never thought of {gist} like that."]
    :captain => ["That is no way to talk about {gist}.", "That has no bearing on {gist}."]
    else => ["Fancy saying that about {gist}.", "You do feel strongly about {gist}, dear."]
  }

  ways[count.floor_mod(ways.size)]
}

// What they say if there was nothing to take it as being about.
pub table baffled(person: Person) -> Str {
  :pomfret => "Well, really."
  :teo     => "Oh. Um. Right."
  :captain => "Man overboard."
  else     => "Goodness me."
}

// How someone puts the old subject aside, when you've given them a better one.
pub fn dismissal(person: Person, gist: Str) -> Text {
  match person {
    :pomfret => "Never mind {gist}."
    :teo => "Leaving {gist} aside…"
    :captain => "Enough about {gist}."
    else => "We'll come back to {gist}."
  }
}
