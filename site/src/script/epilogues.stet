// What's said of each story at the last station, and in the notebook.
import ../rules/cast { Person }

// `hint` is for a story that was never begun, and gives nothing of it away.
pub data Epilogue { title: Text, summary: Text, hint: Text }

pub fn epilogue(person: Person) -> Epilogue {
  match person {
    :pomfret => Epilogue {
      title: "The Green Piano",
      summary: "He sold a lighthouse keeper a damaged piano, and has kept every pound to give back.",
      hint: "Somehow, he never got started.",
    }
    :teo => Epilogue {
      title: "The Wrong Note",
      summary: "He played his gran's wrong note again, louder, and he starts in September.",
      hint: "He got off without a word about his day. He won't compete, so change the subject his way.",
    }
    :captain => Epilogue {
      title: "The Fog",
      summary: "She sailed with forty-one passengers, steered by a piano, and landed forty-two.",
      hint: "She kept it to herself. Try mentioning the sea.",
    }
    :adair => Epilogue {
      title: "The Letter",
      summary: "For forty years she kept a thank-you letter, for whoever was playing.",
      hint: "Whatever is in that handbag stayed there.",
    }
    :quiet | :you => Epilogue {
      title: "Whoever Was Playing",
      summary: "She was nine, and she played the only tune she knew until morning.",
      hint: "Turn the subject to her once Mr. Pomfret has finished, or while he's cut off. Then leave the silence alone.",
    }
  }
}

// The notebook's hint, for a story of which you have never heard a phrase. It gives nothing of it
// away either, and makes sense before your first night.
pub table lead(person: Person) -> Str {
  :pomfret       => "He needs no encouragement. Just let him finish a phrase."
  :teo           => "He won't compete, so change the subject his way before he gets off."
  :captain       => "She gets on at Brack. Leave her some room, or change the subject her way."
  :adair         => "She gets on at Tarn Junction, and likes to be answered."
  :quiet or :you => "Turn the subject to her once Mr. Pomfret has finished, or while he's cut off. Then leave the silence alone."
}
