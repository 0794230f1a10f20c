// Running Alongside, from ten to thirteen.
import ../rules/past { Past }
import ./telling { Option, Rescue, Telling }

pub const lunch = Telling {
  title: "Where to Sit",
  setup: "Theo has moved away. There’s a seat at Madison’s table for anyone who’ll do Madison’s"
    + " fractions. A new girl is eating alone, behind a book about octopuses.",
  question: "Where did you sit, when you were ten?",
  options: [
    Option {
      label: "Do the fractions",
      result: "She has the seat for as long as the class is doing fractions. On the first day"
        + " of decimals, there’s a bag on it.",
    },
    Option {
      label: "Eat in the library",
      result: "It’s quiet, and the librarian is kind. She gets through a great many books.",
    },
    Option {
      label: "Ask about the octopuses",
      result: "They have three hearts. The girl’s name is Amara, and from now on you buy cereal"
        + " for two.",
    },
  ],
  rescue: Rescue {
    offer: "Email the teacher",
    result: "There’s a new seating plan on Monday, for no reason that anyone can work out.",
  },
}

pub const hike = Telling {
  title: "The Class Hike",
  setup: "It’s eight miles, with a sky like a wet slate. She has outgrown her raincoat, and she"
    + " has a new white jacket that nobody has seen yet.",
  question: "Be honest. Is it going to rain?",
  options: [
    Option {
      label: "The new white jacket",
      result: "Everybody sees it. By mile three it weighs as much as a sheep, and she rides"
        + " home wrapped in a trash bag.",
    },
    Option {
      label: "Your old raincoat, cut down",
      result: "She takes the kitchen scissors to it, and belts it with a bike strap. She’s bone"
        + " dry, and two people ask where she got it.",
    },
    Option {
      label: "The school sweatshirt",
      result: "She gets exactly as damp as everybody else.",
    },
  ],
}

pub fn pool(past: Past) -> Telling {
  amara = if past.asked_about_octopuses {
    "Amara of the octopuses"
  } else {
    "Her new friend Amara, who has the next locker and a laugh like a goose,"
  }

  Telling {
    title: "Across Town",
    setup: "{amara} is having a swimming party at two, on the far side of town. She has never"
      + " gone that far on her own, and has mentioned this several times.",
    question: "If you were me, how would you get there?",
    options: [
      Option {
        label: "Cut through the rail yard",
        result: "On the map it’s an inch. In life it’s a locked gate, a second locked gate and a"
          + " dog. It’s ten past two.",
      },
      Option {
        label: "Two buses, an hour early",
        result: "She gets on the wrong one, notices, gets off, and is still the first to arrive."
          + " She comes home about a foot taller.",
      },
      Option {
        label: "A lift from you, as ever",
        result: "She asks to be dropped around the corner. She looks at the buses on the way.",
      },
    ],
    rescue: Rescue {
      offer: "Drive out and find her",
      result: "You have her at the pool in nine minutes. She tells everyone that she came by the"
        + " rail yard, and it was easy.",
    },
  }
}

pub const birthday = Telling {
  title: "Birthday Money",
  setup: "Six envelopes, and more money than she has ever had at once. There’s a sale on"
    + " mystery boxes that ends at midnight, and a comet that won’t be back for seventy"
    + " years.",
  question: "Is it stupid to spend it all on one thing?",
  options: [
    Option {
      label: "Twelve mystery boxes",
      result: "One box in fifty has the golden axolotl. She now owns nine identical gray frogs,"
        + " and three of a worse frog.",
    },
    Option {
      label: "Two tickets to the observatory",
      result: "It’s a smudge, and it’s freezing. She and Amara agree to meet there when they’re"
        + " eighty-two.",
    },
    Option { label: "Put it all in the bank", result: "By spring it has earned eleven cents." },
  ],
  rescue: Rescue {
    offer: "Get her money back",
    result: "You spend an hour on hold, and get a refund. She is already looking at the next"
      + " series.",
  },
}

pub fn project(past: Past) -> Telling {
  noise = if past.drummed_at_nine { "drumming" } else { "opera" }

  Telling {
    title: "Three Whole Weeks",
    setup: "The science project is due in three weeks, which is practically never. She has half"
      + " an idea about whether beans like {noise}.",
    question: "Three weeks is loads of time. Isn’t it?",
    options: [
      Option {
        label: "The potato clock from the kit",
        result: "It takes an afternoon, and it tells the time. So do four other potato clocks.",
      },
      Option {
        label: "Wait for a really good idea",
        result: "The idea arrives at nine on the last night, and it’s brilliant. It needs three"
          + " weeks.",
      },
      Option {
        label: "Plant one bean tonight",
        result: "It takes ten minutes, and then she has to know. The beans turn out not to care"
          + " about {noise}, and she has a graph to prove it.",
      },
    ],
    rescue: Rescue {
      offer: "Write a note to the teacher",
      result: "You plead a family emergency, and feel like one. She gets another two weeks, and"
        + " starts on the last night.",
    },
  }
}
