// What the talkers fill the night with when they aren't telling their stories.
import ../rules/cast { Person }
import ../rules/phrase { Phrase, phrases }

pub fn small_talk(person: Person) -> [Phrase] {
  match person {
    :pomfret => opinions
    :teo => worries
    :captain => complaints
    :adair => gossip
    :quiet | :you => []
  }
}

const opinions = phrases([
  "They used to do [a proper kipper] on this line,",
  "with [a cloth napkin], and a man to bone it.",

  "I never sit facing [the engine],",
  "a doctor once told me it ages [the face].",

  "They want four pounds for [a cup of tea] now,",
  "and what do you say to that?",

  "You can judge any hotel by [the gravy],",
  "I keep [a small book] on the subject.",

  "Now, [the left knee] is for rain,",
  "whereas [the right knee] is more political.",

  "I have owned [the same hat] for fifty years,",
  "it has had two new crowns and [a new brim].",

  "A fellow in Leeds once called me [a bore],",
  "it took me [three hours] to set him straight,",
  "and what do you make of that?",

  "There are nine ways to fold [a pair of trousers],",
  "and I shall take them in order, later on.",

  "People tell me I'm [a wonderful listener],",
  "or they would, I can see it in their eyes.",

  "The secret of [a boiled egg] is confidence,",
  "[an egg] can tell when you're guessing.",

  "I met [a bishop] once, in a lift,",
  "he got out early and took [the stairs].",

  "I don't hold with [duvets],",
  "a man should know where [his blanket] ends.",

  "My late wife took up [deep-sea diving],",
  "she said it was for [the peace and quiet],",
  "now what would you say to that?",

  "I have never slept on [a train] in my life,",
  "and nor, oddly, has anyone with me.",

  "You don't see [good linoleum] any more,",
  "I could tell you things about [linoleum].",

  "I once sold [a harmonium] by accident,",
  "the man had only asked for [directions].",

  "I have always been quick with [foreign languages],",
  "it's simply a matter of speaking up.",

  "They say [travel] broadens the mind,",
  "but I've been everywhere and I've noticed nothing.",

  "Some people can't bear [a silence],",
  "I have never understood it myself.",

  "That'll be [the gasworks] going by,",
  "or else it's [the cathedral], they're very alike.",
])

const worries = phrases([
  "Sorry if [the cello] is on your foot,",
  "it's got [a ticket] and everything, honest.",

  "I think I've left [a sandwich] somewhere,",
  "I just really hope it's not in [the cello].",

  "The wheels are doing [five-eight time],",
  "sorry, you won't be able to stop hearing it now.",
])

const complaints = phrases([
  "I don't trust anything that runs on [rails],",
  "there's no [judgement] in it.",

  "Whoever is driving took [that bend] like a farmer,",
  "I'd have had him scrubbing [the bilge].",

  "They gave me [a clock] when I retired,",
  "as if I'd want to know,",
  "and what do you say to that?",

  "I see [the wind] has gone round to the north,",
  "you can tell by [the draught] on your ankles.",
])

const gossip = phrases([
  "Do have [a peppermint], anyone,",
  "they're only a little bit woolly.",

  "This began as [a sock] for my nephew,",
  "but I think it wants to be [a scarf].",

  "I never read [the postcards], of course,",
  "but the vicar did not go to [Bournemouth],",
  "and what do you make of that?",

  "Somebody once posted [a live goose],",
  "second class, poor thing.",

  "I like to look in at [the lit windows],",
  "and guess who owes whom [a birthday card].",
])
