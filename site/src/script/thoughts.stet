// The things that it occurs to you to say, and all that the others might say back.
import ../rules/cast { Person }
import ../rules/route { Leg }

// As a change of subject, a thought reminds one passenger of their story, and they take it up
// with `pickup`, unless they're too shy. As an answer, it gets a reply from whoever you answered.
//
// A pickup and each of `replies` has to make sense to someone who has heard none of the speaker's
// story. A reply that leans on it, even for what their job was, goes in `story_replies`.
pub data Thought {
  text: Text,
  reminds: Person,
  from_leg: Leg = 0,
  pickup: Text? = none,
  replies: List<(Person, Text)>,
  story_replies: List<(Person, Text)> = [],
}

pub fn Thought.reply_by(self, person: Person) -> Text? {
  @replies.first_where(reply => reply.0 == person)?.1
}

pub fn Thought.story_reply_by(self, person: Person) -> Text? {
  @story_replies.first_where(reply => reply.0 == person)?.1
}

// They occur to you in this order, as far as the company allows.
pub const thoughts: List<Thought> = [
  Thought {
    text: "Everyone gets it wrong the first time.",
    reminds: :teo,
    pickup: "I did, this morning.",
    replies: [
      (:pomfret, "Some of us make a career of it."),
      (:teo, "I usually do the second time as well."),
      (:captain, "At sea you don't get a second."),
      (:adair, "And some of us get a taste for it, dear."),
    ],
    story_replies: [
      (:teo, "This was more like the four hundredth."),
      (:adair, "That's what the little rubber stamp is for."),
    ],
  },
  Thought {
    text: "You get what you pay for.",
    reminds: :pomfret,
    pickup: "You don't, you know. Not always.",
    replies: [
      (:pomfret, "I used to have that on my card."),
      (:teo, "Oh no. I got the cheapest seat."),
      (:captain, "Then this railway owes me some change."),
      (:adair, "Not at second class, dear."),
    ],
    story_replies: [
      (:teo, "Well, I was taught for free."),
      (:captain, "The fare was ninepence, so that's about right."),
    ],
  },
  Thought {
    text: "It runs in families, that sort of thing.",
    reminds: :teo,
    pickup: "It really does, in mine.",
    replies: [
      (:pomfret, "In mine it fairly gallops."),
      (:teo, "You have no idea how right you are."),
      (:captain, "My family were all dentists."),
      (:adair, "So does a nose, and there's no cure for either."),
    ],
  },
  Thought {
    text: "Worse things happen at sea.",
    reminds: :captain,
    pickup: "They do. I was there.",
    replies: [
      (:pomfret, "Which is why I stay on the carpet."),
      (:teo, "That's weirdly comforting, thanks."),
      (:captain, "They do, and mostly before breakfast."),
      (:adair, "So I'm told, dear. I only paddle."),
    ],
    story_replies: [
      (:captain, "This was at sea. Do keep up."),
      (:adair, "You've never worked a pension day."),
    ],
  },
  Thought {
    text: "There's a song in that somewhere.",
    reminds: :teo,
    pickup: "A song is sort of my whole problem.",
    replies: [
      (:pomfret, "Then I shall want ten per cent."),
      (:teo, "Oh, don't. I'll be up all night writing it."),
      (:captain, "Sing it and I'll put you off the train."),
      (:adair, "Oh, I hope it's one with a chorus."),
    ],
    story_replies: [(:teo, "There is. It's only got eight bars.")],
  },
  Thought {
    text: "I blame the weather.",
    reminds: :captain,
    pickup: "You don't know what weather is.",
    replies: [
      (:pomfret, "So do I. I have written to complain."),
      (:teo, "Me too. It never answers back."),
      (:captain, "First sensible thing I've heard tonight."),
      (:adair, "So do I, dear. It doesn't take offence."),
    ],
    story_replies: [
      (:pomfret, "So did I, in the official report."),
      (:teo, "I tried that. We were indoors."),
      (:adair, "We always did. We had a form for it."),
    ],
  },
  Thought {
    text: "I'd want it in writing.",
    reminds: :adair,
    pickup: "Ah, writing. That's where the trouble starts.",
    replies: [
      (:pomfret, "Never in writing. First rule of the trade."),
      (:teo, "I'd only lose the bit of paper."),
      (:captain, "My word has always been enough."),
      (:adair, "Very wise, dear. I've a pencil somewhere."),
    ],
    story_replies: [
      (:teo, "That's what Gran said. She wants to frame it."),
      (:captain, "It's in the log. The log is rather damp."),
      (:adair, "It is in writing, dear. That's the difficulty."),
    ],
  },
  Thought {
    text: "Never trust a salesman.",
    reminds: :pomfret,
    pickup: "I heard that. And you're quite right.",
    replies: [
      (:pomfret, "No. No, I never have."),
      (:teo, "Um. There's one sitting just there."),
      (:captain, "Nor a chart, nor a calm."),
      (:adair, "They never put enough stamps on."),
    ],
  },
  Thought {
    text: "Better late than never.",
    reminds: :adair,
    pickup: "I do hope that's true.",
    replies: [
      (:pomfret, "That is the motto of this railway."),
      (:teo, "Not in an orchestra, it isn't."),
      (:captain, "Try telling that to the tide."),
      (:adair, "That's what I put in my Christmas cards."),
    ],
    story_replies: [
      (:captain, "We had that painted on the funnel."),
      (:adair, "Bless you. I tell myself so every night."),
    ],
  },
  Thought {
    text: "It's the quiet ones who know.",
    reminds: :quiet,
    from_leg: 2,
    replies: [
      (:pomfret, "I have often thought that about myself."),
      (:teo, "Oh, I don't know anything, honestly."),
      (:captain, "Then this compartment knows very little."),
      (:adair, "They get the most interesting parcels."),
      (:quiet, "We don't know. We only listen."),
    ],
    story_replies: [(:captain, "The quiet ones were being sick.")],
  },
  Thought {
    text: "It's easy to get lost in the dark.",
    reminds: :captain,
    pickup: "Dark is nothing. Dark has stars in it.",
    replies: [
      (:pomfret, "I once spent a night in a wardrobe that way."),
      (:teo, "I can do it in daylight, with a map."),
      (:captain, "Only if you've no business being out in it."),
      (:adair, "That's why I carry a little torch."),
    ],
    story_replies: [
      (:captain, "I was not lost. Everything else was."),
      (:adair, "That's why we paint the boxes red."),
    ],
  },
  Thought {
    text: "Some people can't throw anything away.",
    reminds: :adair,
    pickup: "Somebody's been talking about me.",
    replies: [
      (:pomfret, "I prefer to call it stock."),
      (:teo, "You've seen my room, then."),
      (:captain, "One good gale would cure them."),
      (:adair, "Well, you never know when it'll come in handy."),
    ],
    story_replies: [
      (:captain, "I'd have thrown the purser, gladly."),
      (:adair, "It isn't mine to throw, you see."),
    ],
  },
  Thought {
    text: "There's always someone listening.",
    reminds: :quiet,
    from_leg: 3,
    replies: [
      (:pomfret, "That has not been my experience."),
      (:teo, "Please don't, I get nervous."),
      (:captain, "There had better be, on my bridge."),
      (:adair, "Generally me, dear."),
      (:quiet, "I should like to think so."),
    ],
  },
  Thought {
    text: "Nobody mends things any more.",
    reminds: :pomfret,
    pickup: "Some of us have been meaning to.",
    replies: [
      (:pomfret, "I know a man who does. He's had my watch since Easter."),
      (:teo, "I do, but it's mostly sticky tape."),
      (:captain, "Half of them couldn't splice a bootlace."),
      (:adair, "I do. I've string for every occasion."),
    ],
    story_replies: [
      (:pomfret, "It's a question of finding the nerve."),
      (:teo, "I'm not sure I want it mended."),
      (:captain, "They didn't then, either."),
    ],
  },
  Thought {
    text: "Somebody must know the rest of it.",
    reminds: :quiet,
    from_leg: 3,
    replies: [
      (:pomfret, "I do, and I am coming to it."),
      (:teo, "Don't look at me, I only ever know the start."),
      (:captain, "Then somebody had better speak up."),
      (:adair, "Patience, dear. It's in the post."),
      (:quiet, "Yes. I suppose somebody must."),
    ],
    story_replies: [
      (:teo, "Sorry, yes, there is a bit more."),
      (:captain, "Somebody does, if you'll let her."),
    ],
  },
]
