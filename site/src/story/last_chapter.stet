// Her Own Road: one day at nineteen, three hundred miles away. Nobody is there to ask.
import ../rules/past { Past }
import ./telling { Option, Telling }

pub const sleet = Telling {
  title: "Seven in the Morning",
  setup: "A rented room, three hundred miles away. It’s the first day of a new job, and"
    + " something between rain and snow is hitting the window.",
  options: [
    Option {
      label: "The beautiful thin coat",
      result: "She looks wonderful as far as the corner. She meets her new boss with blue lips,"
        + " dripping on the carpet.",
    },
    Option { label: "The interview blazer", result: "She arrives damp and correct." },
    Option {
      label: "Boots, and two odd wool socks",
      result: "One is red. She walks through the slush as if she owned it.",
    },
  ],
}

pub const tram = Telling {
  title: "Half Past Eight",
  setup: "The trams have stopped, her phone has no signal, and she doesn’t know this part of"
    + " the city at all.",
  options: [
    Option {
      label: "Down that alley, probably",
      result: "The alley leads to a canal, and the canal leads to more canal. She is fifty"
        + " minutes late.",
    },
    Option {
      label: "Ask the woman at the flower stall",
      result: "The woman draws a map on a paper bag, and throws in a tulip. She’s there with"
        + " four minutes to spare.",
    },
    Option {
      label: "Trudge along the tram lines",
      result: "It’s the only way she knows, and it goes all around the houses. She slips in at"
        + " the back.",
    },
  ],
}

pub const wheel = Telling {
  title: "Lunchtime",
  setup: "Her old bicycle has a buckled wheel. The rent is due on Friday, and the shop has a"
    + " gleaming new one on easy terms.",
  options: [
    Option {
      label: "A new one, on easy terms",
      result: "She reads the small print on the way out, and has to sit down on a wall.",
    },
    Option {
      label: "A spoke key and an hour",
      result: "She trues the wheel on the curb, a quarter turn at a time. It costs less than a"
        + " sandwich.",
    },
    Option {
      label: "Spend nothing, and walk",
      result: "The rent is safe. The bicycle stays chained to a railing, looking at her.",
    },
  ],
}

pub fn shifts(past: Past) -> Telling {
  (other_plan, muddle) = if past.kept_the_band {
    ("a band to rehearse with", "all three, badly")
  } else {
    ("a mountain of laundry to climb", "the shift and the essay badly, turns the laundry pink")
  }

  Telling {
    title: "Five O’Clock",
    setup: "She has an essay due tomorrow and {other_plan}, and her new boss wonders whether she"
      + " could possibly stay until ten.",
    options: [
      Option {
        label: "Say yes to everything",
        result: "She does {muddle}, and cries for a short while in a supply closet.",
      },
      Option {
        label: "“Not tonight, sorry”",
        result: "Her heart pounds. Her boss says, “Sure,” and asks somebody else. That’s all that"
          + " happens.",
      },
      Option {
        label: "Stay an hour, and skimp the essay",
        result: "Nobody is angry, and nobody is pleased.",
      },
    ],
  }
}

pub const kitchen = Telling {
  title: "The Shared Kitchen",
  setup: "She has lived here for a month, and knows her housemates by their labels in the"
    + " fridge. The loud ones are going out. The quiet one is burning some rice.",
  options: [
    Option {
      label: "Offer to pay for everyone’s taxi",
      result: "They say she’s a legend. It turns out that the taxi only takes four.",
    },
    Option {
      label: "Toast, in her room",
      result: "She eats it on the bed, listening to the house.",
    },
    Option {
      label: "“That smells terrible. Can I help?”",
      result: "They scrape the pan and start again. It’s an hour before either of them notices"
        + " the time.",
    },
  ],
}
