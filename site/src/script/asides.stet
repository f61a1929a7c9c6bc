// The lines in which one passenger takes up what another has said. Each is spoken once, and only
// by someone who has heard all the words that it needs.
import ../rules/cast { Person }
import ../rules/phrase { Phrase }
import ./connections { Connection }

// `to` is whom it's said to, unless that's the company at large. A connection is what the aside
// shows to be true, for the ending and the notebook.
pub data Aside {
  speaker: Person,
  to: Person?,
  phrase: Phrase,
  needs: List<Text>,
  connection: Connection?,
}

fn aside(
  speaker: Person,
  text: Str,
  needs: List<Text>,
  to: Person? = none,
  connection: Connection? = none,
) -> Aside {
  Aside { speaker, to, phrase: Phrase(text), needs, connection }
}

// Nobody speaks to someone who has got off. An aside may be put off, or cut off and resumed, for as
// long as its speaker is aboard, so whoever it's said to has to stay that long.
claim every it in asides {
  if it.to is some(hearer) { it.speaker.leaves <= hearer.leaves }
}

pub const asides: List<Aside> = [
  aside(:captain, "Evening. Shift [those feet], somebody.", []),
  aside(:adair, "Is [this seat] free? Oh, lovely, it's warm.", []),
  aside(:captain, "An upright, in [a lighthouse]? No. Couldn't be.", ["a green upright"]),
  aside(:pomfret, "If he's flat on [the fifth note], I'd blame the instrument.", [
    "stopped me at the fifth note",
    "playing it flat",
  ]),
  aside(
    :adair,
    "You could have posted [that suitcase], you know.",
    ["the brown suitcase", "give it back"],
    to: :pomfret,
  ),
  aside(
    :pomfret,
    "One sour note, the captain said. How warm it is.",
    ["with one sour note", "get knocked flat"],
    connection: :sour_note,
  ),
  aside(
    :teo,
    "Forty-two. Captain, I think that's my mum.",
    ["I landed forty-two", "the night my mum was born"],
    to: :captain,
    connection: :mother_ashore,
  ),
  aside(:captain, "That boy's family owes me [one fare].", ["I think that's my mum"]),
  aside(
    :captain,
    "To Whoever Was Playing. I licked [that stamp] myself.",
    ["addressed To Whoever Was Playing"],
    connection: :letter_traced,
  ),
  aside(
    :captain,
    "I heard, madam. I steered by you.",
    ["supposed that nobody heard", "out of the dark came a piano"],
    to: :quiet,
    connection: :steered_by,
  ),
  aside(
    :adair,
    "Then I have [a letter] for you, dear. Sorry it's late.",
    ["supposed that nobody heard", "played until morning", "addressed To Whoever Was Playing"],
    to: :quiet,
    connection: :letter_delivered,
  ),
  aside(
    :pomfret,
    "Madam, [the suitcase] is yours. That piano was faulty.",
    ["supposed that nobody heard", "grew up in the lighthouse", "the brown suitcase"],
    to: :quiet,
    connection: :money_back,
  ),
  aside(
    :quiet,
    "Oh, no. It had [a lovely tone].",
    ["That piano was faulty", "wrote that it had a lovely tone"],
    to: :pomfret,
  ),
  aside(
    :quiet,
    "And [that boy] is still playing my wrong note.",
    ["supposed that nobody heard", "with the wrong note, louder"],
    connection: :wrong_note,
  ),
]
