// Out of Earshot, from fourteen to eighteen. By now only her time could still be yours, and she has
// that before the exam, so there are no rescues.
import ../rules/past { Past }
import ./telling { Option, Telling }

pub const dance = Telling {
  title: "The Winter Dance",
  setup: "Her door is shut, and there’s a sound of coat hangers. The group chat has settled on"
    + " silver. She has also been seen carrying in something green from the thrift store.",
  question: "Okay, don’t make a face. Which one?",
  options: [
    Option {
      label: "Silver, like everyone",
      result: "She spends the night tugging at the hem. In the photographs it takes her three"
        + " tries to find herself.",
    },
    Option {
      label: "The navy dress from the wedding",
      result: "It still fits. Someone’s mother says that she looks very smart.",
    },
    Option {
      label: "A dead man’s green velvet suit",
      result: "The room goes quiet for one terrible second. Then she dances until she has to"
        + " carry her shoes home.",
    },
  ],
}

pub const drums = Telling {
  title: "A Real Drum Kit",
  setup: "The band has a name, and needs only songs and a drum kit. The music shop has a red"
    + " one, with a sign that says NOTHING TO PAY TODAY.",
  question: "What does “twenty-nine percent APR” mean? Is it a lot?",
  options: [
    Option {
      label: "Nothing to pay today",
      result: "She talks a cousin into signing. The band splits up in March, and the payments"
        + " go on touring for two more years.",
    },
    Option {
      label: "Saturdays at the bike shop",
      result: "It takes seven months, and her nails are never clean again. She knows what each"
        + " drum cost in flat tires, and hits them accordingly.",
    },
    Option {
      label: "Stick with the practice pad",
      result: "It makes a sound like someone patting a sofa. The band finds a drummer with drums.",
    },
  ],
}

pub const party = Telling {
  title: "Getting Home",
  setup: "The party is two towns away. Someone’s brother has a car, and everybody says it’ll be"
    + " fine. You are at home, reading the same page of a book.",
  question: "Hypothetically, how would a person get home from Millbrook?",
  options: [
    Option {
      label: "Go with everyone, in the car",
      result: "The brother has other plans, and so it’s one in the morning at a closed gas"
        + " station. She walks four miles, and is frightened for all of them.",
    },
    Option {
      label: "Leave at nine, as always",
      result: "She’s home by ten. The thing that everybody talks about on Monday happened at"
        + " half past nine.",
    },
    Option {
      label: "The last train, looked up first",
      result: "She has 11:52 written on her hand. She leaves in the middle of a song, with"
        + " three others who had no plan, and sees them all home.",
    },
  ],
}

pub fn quarrel(past: Past) -> Telling {
  (sign_of_it, animal) = if past.asked_about_octopuses {
    ("The cereal is lasting twice as long.", "an octopus")
  } else {
    ("Her phone has never been so well charged.", "a cat")
  }

  Telling {
    title: "What She Said to Amara",
    setup: "It was a joke, and it got a laugh, and it was about something Amara had told nobody"
      + " else. That was six days ago. {sign_of_it}",
    question: "Did you ever say something you couldn’t take back?",
    options: [
      Option {
        label: "Act as if nothing happened",
        result: "She sends a funny picture of {animal}. It’s marked as read. It goes on being"
          + " marked as read all summer.",
      },
      Option {
        label: "Turn up at her door in the rain",
        result: "She says it without a single “but”. Amara leaves her standing there for a full"
          + " minute, and then brings a towel.",
      },
      Option {
        label: "Give her some space",
        result: "By the fall they’re speaking again, politely, like people on a train.",
      },
    ],
  }
}

pub const exam = Telling {
  title: "The Night Before",
  setup: "The exam that decides where she’ll live next year is at nine tomorrow. She has been"
    + " through the book twice. It’s a beautiful evening.",
  question: "I can’t tell if I know it anymore. What would you do?",
  options: [
    Option {
      label: "One more time, all night",
      result: "At four she knows everything. At nine she reads the first question five times."
        + " She gets her second choice, by one mark.",
    },
    Option {
      label: "Shut the book, and go to the lake",
      result: "She floats on her back until the stars come out, and sleeps for nine hours. In"
        + " the morning it’s all still there.",
    },
    Option {
      label: "Skim the summary, and fret",
      result: "She neither works nor rests. It goes about as well as it was going to.",
    },
  ],
}
