// Training Wheels, from three to five.
import ./telling { Option, Rescue, Telling }

pub const socks = Telling {
  title: "The Sock Drawer",
  setup: "It snowed in the night. The sled is by the door, and every sock she owns is on the"
    + " bedroom floor.",
  options: [
    Option {
      label: "The sparkly party socks",
      result: "They are as thin as a whisper. Halfway up the sledding hill she stops, looks at"
        + " her feet, and informs you that her toes have gone.",
    },
    Option {
      label: "The gray pair that matches",
      result: "They match. They are adequate. She sleds for twenty minutes and asks whether it"
        + " is lunch.",
    },
    Option {
      label: "Two odd wool socks",
      result: "One is red and one is enormous. She stays out until the streetlights come on,"
        + " and has to be carried in, steaming.",
    },
  ],
  rescue: Rescue {
    offer: "Produce the spare pair",
    result: "You had wool socks in your pocket all along. You change them on a bench, and she"
      + " forgets that she was ever cold.",
  },
}

pub const park = Telling {
  title: "Three Ways to the Park",
  setup: "It’s Saturday, and nobody is expecting you anywhere. At the corner, a duck walks past"
    + " as if it has an appointment.",
  options: [
    Option {
      label: "Wherever that duck is going",
      result: "The duck knows a footbridge, a stream and six smaller ducks. You reach the park"
        + " an hour late, by the best way either of you has ever gone.",
    },
    Option {
      label: "Through the gap in the hedge",
      result: "You can see the swings from here, so it must be quicker. On the other side"
        + " there’s a ditch, and in the ditch there are nettles.",
    },
    Option {
      label: "The sidewalk, as usual",
      result: "Eleven minutes, two crossings, one dog. The park is exactly where you left it.",
    },
  ],
  rescue: Rescue {
    offer: "Swing her over the nettles",
    result: "You wade in and lift her clear. Your shins sting all afternoon. She thinks it was"
      + " a marvelous shortcut.",
  },
}

pub const sandbox = Telling {
  title: "The Sandbox",
  setup: "Two big kids are building a fort, and say that she can maybe help if they can have"
    + " her bucket. Off to one side, a small boy is talking to a snail.",
  options: [
    Option {
      label: "Pay the big kids in buckets",
      result: "They take the bucket, and the spade too. Then they explain that the fort is for"
        + " people who are six.",
    },
    Option {
      label: "Go and meet the snail",
      result: "The snail is called Gerald, and the boy is called Theo. By noon the three of"
        + " them have founded a town.",
    },
    Option {
      label: "Dig a hole on her own",
      result: "It’s a good hole. When it’s finished she looks around for someone to show, and"
        + " shows you.",
    },
  ],
  rescue: Rescue {
    offer: "Have a word with the big kids",
    result: "You crouch down and use your reasonable voice. The bucket comes back, and she is"
      + " made a guard of the fort.",
  },
}

pub const fair = Telling {
  title: "One Whole Coin",
  setup: "Grandma has pressed a coin into her hand, and the street fair has come to town. She"
    + " has been gripping it so hard that it’s warm.",
  options: [
    Option {
      label: "The wand that lights up",
      result: "It flashes in three colors as far as the end of the street. Then it flashes in"
        + " one color. Then it’s a stick.",
    },
    Option {
      label: "Take it home to the pig",
      result: "Clink. The pig has it now. She listens to the fair through her bedroom window.",
    },
    Option {
      label: "One ride on the carousel",
      result: "It lasts three minutes and leaves nothing to take home. She talks about that"
        + " horse, whose name is Toast, for two years.",
    },
  ],
  rescue: Rescue {
    offer: "Buy her another wand",
    result: "You go back and get a second one, and swap them when she blinks. Wands, it seems,"
      + " last forever.",
  },
}

pub const card = Telling {
  title: "A Card for Grandma",
  setup: "Grandma’s birthday is tomorrow, and she has promised a card with a horse on it."
    + " There’s an hour until supper, and her cartoon is just starting.",
  options: [
    Option {
      label: "Cartoons first, card later",
      result: "Later turns out to be bedtime. She stands on the stairs in her pajamas, holding"
        + " a blank piece of paper, with her chin going.",
    },
    Option {
      label: "Just draw the legs for now",
      result: "The legs need a horse on top, and the horse needs glitter. She forgets all about"
        + " the cartoon. Grandma has it framed.",
    },
    Option {
      label: "Sign one from the store",
      result: "She writes her name, with most of the letters facing the right way. Grandma says"
        + " it’s very nice.",
    },
  ],
  rescue: Rescue {
    offer: "Make it yourself tonight",
    result: "You’re up until midnight drawing a horse with your wrong hand. In the morning she"
      + " is very pleased with her work.",
  },
}
