// A Hand on the Seat, from six to nine.
import ../rules/past { Past }
import ./telling { Option, Rescue, Telling }

pub const bicycle = Telling {
  title: "No Training Wheels",
  setup: "The little wheels are in a box in the garage. She has her helmet on and the whole"
    + " neighborhood in front of her, and the big kids are all heading the same way.",
  question: "Where should I go first? Don’t let go yet.",
  options: [
    Option {
      label: "Follow the big kids",
      result: "They seem to know where they’re going. Where they’re going is Quarry Hill, and"
        + " she hasn’t really met the brakes.",
    },
    Option {
      label: "Laps of the driveway",
      result: "Forty laps, all of them to the left. She can now ride a bicycle, provided that"
        + " it’s in the driveway.",
    },
    Option {
      label: "Walk the pond loop, then ride it",
      result: "She finds the gravel and the tree root on foot. Then she rides the whole loop,"
        + " shouting at you not to let go, from a long way off.",
    },
  ],
  rescue: Rescue {
    offer: "Sprint, and grab the seat",
    result: "You have never run so fast. You catch the seat at the top of the hill, and she"
      + " asks why you’re breathing like that.",
  },
}

pub const photo = Telling {
  title: "Picture Day",
  setup: "The photograph will sit on Grandma’s piano for the rest of time. The school has asked"
    + " for something neat. Madison, who decides things, is wearing a large pink bow.",
  question: "What do you think I should be in the picture?",
  options: [
    Option {
      label: "The dinosaur suit",
      result: "She is the only child in the class who’s really smiling. Years from now, it’s"
        + " the picture you would save from a fire.",
    },
    Option {
      label: "A bow just like Madison’s",
      result: "It’s the very same bow. Madison looks at it, and says in front of the whole"
        + " line, “Why are you being me?”",
    },
    Option {
      label: "The white collar",
      result: "The picture shows a clean child. It could be anybody’s.",
    },
  ],
  rescue: Rescue {
    offer: "Book a retake",
    result: "You phone the school about the bow, and then about the retake. By Friday it’s as"
      + " if it never happened.",
  },
}

pub const skates = Telling {
  title: "The Yellow Skates",
  setup: "They’re in the shop window, in her size, and they cost ten weeks of allowance. She"
    + " has four weeks’ worth. The summer is just beginning.",
  question: "I’ve counted it three times. What would you do?",
  options: [
    Option {
      label: "Get an advance, and skate today",
      result: "It’s a glorious week. Then come six Saturdays with no allowance, and the ice"
        + " cream truck comes on every one.",
    },
    Option {
      label: "Fill a jar for six weeks",
      result: "She draws a line on the jar each Saturday. She pays in coins, very slowly, and"
        + " sleeps with the skates on.",
    },
    Option {
      label: "Keep the money, and do without",
      result: "She still has four weeks of allowance. She takes the long way to school so as"
        + " not to pass the window.",
    },
  ],
  rescue: Rescue {
    offer: "Forget about the debt",
    result: "You seem to have lost track of what she owes. She gets a double cone. Borrowing is"
      + " wonderful.",
  },
}

pub fn volcano(past: Past) -> Telling {
  theo = if past.met_theo_at_four {
    "Theo from the sandbox"
  } else {
    "her friend Theo, who shares her desk and most of her colds,"
  }

  Telling {
    title: "Theo and the Volcano",
    setup: "It took her nine days to build, and {theo} has sat on it. He’s standing there with"
      + " papier-mâché on his trousers, not saying anything.",
    question: "I’m so angry my ears are hot. What do I do?",
    options: [
      Option {
        label: "Play by herself for a while",
        result: "She spends a week of recesses by the fence. It blows over, more or less, like"
          + " weather.",
      },
      Option {
        label: "Be nice, and say it’s fine",
        result: "She smiles until her face hurts. It isn’t fine, and ten days later it all comes"
          + " out, at his birthday party, over a balloon.",
      },
      Option {
        label: "Tell him that she’s furious",
        result: "She shouts, he cries, and she cries. Then they build another, with a crater the"
          + " shape of Theo, and it’s better.",
      },
    ],
    rescue: Rescue {
      offer: "Smooth it over with his dad",
      result: "Two parents and a pot of coffee sort it out. The children are told that they’re"
        + " friends again.",
    },
  }
}

pub const clubs = Telling {
  title: "The Sign-Up Sheets",
  setup: "There are five clubs this term, one for each day, and all of them would be good for"
    + " her. She has brought her own pen.",
  question: "Can a person do everything? Should they?",
  options: [
    Option {
      label: "Every single one",
      result: "Chess, swimming, French, choir and drums. By November she’s falling asleep in"
        + " her supper, and crying about French.",
    },
    Option {
      label: "Homework club, to be safe",
      result: "Her homework is always done. She learns where the school keeps its spare chairs.",
    },
    Option {
      label: "Only drums, and four empty days",
      result: "On the empty days she drums on the stairs, the pans and the bath. It’s"
        + " unbearable. She has never been so happy.",
    },
  ],
  rescue: Rescue {
    offer: "Quietly cancel three of them",
    result: "You send some emails, and tell her that the clubs were full. She makes a note to"
      + " sign up earlier next year.",
  },
}
