// Five stories that turn out to be about the same night. They can be heard in any order, so none
// of them mentions another. The asides do that.
import ../rules/cast { Person }
import ../rules/phrase { Phrase, phrases }

pub fn story(person: Person) -> [Phrase] {
  match person {
    :pomfret => green_piano
    :teo => wrong_note
    :captain => fog
    :adair => letter
    :quiet => lighthouse
    :you => []
  }
}

const green_piano = phrases([
  "All my life I have travelled in [pianos],",
  "and I only ever lost sleep over [one sale],",
  "which was [a green upright], for a lighthouse.",

  "Now, [the keeper] couldn't play a note,",
  "he just wanted it for [his little girl],",
  "and what do you say to [a man like that]?",

  "We winched it up the rock in [a herring net],",
  "and I heard [one string] get knocked flat,",
  "and I smiled, and I let him sign.",

  "He paid [a pound a month] for eleven years,",
  "and always wrote that it had [a lovely tone],",
  "so what would you say about that?",

  "I never spent [the money], you know,",
  "it's up there in [the brown suitcase],",
  "and tomorrow I am going to give it back.",
])

const wrong_note = phrases([
  "I had [an audition] today, for music college,",
  "and they asked for [any tune] I knew by heart,",
  "so I played [the lullaby] my gran hums.",

  "And [the professor] stopped me at the fifth note,",
  "he said I'd been playing it flat all my life,",
  "and what are you meant to say to that?",

  "So I rang Gran from [the corridor],",
  "and she said she learned it on [a ferry],",
  "in a fog, the night my mum was born.",

  "She said that's how it came over [the water],",
  "and she's not changing it for [any professor],",
  "so what do you make of that?",

  "Anyway, I went back in,",
  "and I played it with [the wrong note], louder,",
  "and I start in [September].",
])

const fog = phrases([
  "I had [the Skerry ferry] for thirty winters,",
  "and I was frightened on exactly [one night],",
  "when [the fog] came down and the foghorn died.",

  "I had [forty-one passengers] and no radar,",
  "and [a woman in labour] in the saloon,",
  "now what would you say to that?",

  "I stopped [the engines] and I listened,",
  "and out of the dark came [a piano],",
  "one tune, round and round, with [one sour note].",

  "It didn't let up for [five hours],",
  "so I kept it on [the port bow] and crept,",
  "and what do you make of that?",

  "We touched [the quay] at ten past four,",
  "and I had sailed with forty-one, mind,",
  "and I landed forty-two.",
])

const letter = phrases([
  "I ran [the post office] at Skerry until Friday,",
  "and I delivered all I was ever handed,",
  "except for [one letter].",

  "It has [forty-one signatures] on the back,",
  "and it's addressed To Whoever Was Playing,",
  "now what would you say about that?",

  "I tried [the organist], and I tried the pub,",
  "I tried [a man with an accordion], heaven help me,",
  "and not one of them would own to it.",

  "Well, [the rule] is, you burn them after a year,",
  "and I've dusted it [every Monday] for forty,",
  "so what do you make of that?",

  "It's here in [this handbag], never opened,",
  "though I did once hold it up to [the lamp],",
  "and all it says is thank you.",
])

const lighthouse = phrases([
  "I'm sorry, I don't usually,",
  "only I grew up in [the lighthouse] at Skerry.",

  "One night [the horn] broke, in a fog,",
  "so Father pushed [the piano] to the door,",
  "and I played the only tune I knew.",

  "I was nine, and I played until morning,",
  "and we never told, in case he lost [the light],",
  "and I always supposed that nobody heard.",
])
