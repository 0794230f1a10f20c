# Letting Go of the Seat

A picture book about raising a daughter, in which the choices run out. It has 25 illustrated scenes, from her socks at three to a day on her own at nineteen, and takes about a quarter of an hour.

In each scene you can **choose for her**, **advise her** or **stay quiet**. If her own choice goes badly while that kind of decision is still yours, you can step in or let her feel it. The five kinds (clothes, friends, routes, money and time) slide from your side of the page to hers, when you hand them over or when she takes them. If you hand one over in time, you can send a **warning** with it. If your thumb slips, you can **take that back**. The last chapter has no buttons. You watch her day, and she decides whether to call home. There are six endings, and afterward a chart of the whole childhood. Your place is kept in the browser.

    stet run --watch    # serves it at http://127.0.0.1:8080
    stet prove          # proves the claims
    stet test           # runs the tests, some of them in Chromium
    stet release        # writes the site to site/dist

It's written in Stet, whose pages are experimental. It has only been tried in Chromium, with emulated touch and no real phone.

## How she works

This spoils the game a little.

- Every option is a case of a *habit*, such as taking a shortcut, and a habit always turns out the same way. That's how the socks at three bear on the hike at eleven.
- She takes the option that her memories and your advice favor most. In a tie she takes the first one, which is nearest to hand. Nothing is random.
- Advice that she follows counts for you if it goes well, and against you if it goes badly. Advice that she passes over counts for you if her own pick goes badly, and against you if it goes well. Stepping in doesn't change that, since she saw where it was heading, and a so-so result counts for nothing. Each kind has its own tally. Above zero she asks you, and below zero she stops listening.
- Your past advice for a habit draws her a little, until any advice for that habit counts against you. After that it never draws her again, and she never gives it as her reason. Advice in the scene at hand has its full weight, even for that habit.
- She takes the five kinds at 9, 11, 13, 15 and 17. Each time that you choose for her, she wants that kind two years sooner.
- She calls home if she would ask you about three kinds or more, and writes if about one or two. What she says depends on her day, which is a hard one if two things or more went badly.

### Warnings

- As you hand a kind over you can give her one warning, or none, or back out. It can be against any habit of that kind that a scene has offered so far, this one included. It's never changed, and if she takes the kind first, the chance is gone.
- The list is in the order that the story offered the habits. It marks those that she has felt, and says nothing of how any turns out.
- From then on she leaves that habit's option out, and picks between the other two as usual. The warning has no effect if she has felt that habit's result, if you advise that habit in the scene at hand, if your tally in that kind is below zero, or once it has counted against you, which is when she *drops* it.
- It *turns* her when, with all else the same, she'd have picked that option without it. Only then is it her reason. It may turn her to a habit where your advice once failed, or back to one that she found so-so.
- Each turn counts in that kind's tally, on her last day too: for you if what she does instead goes well, against you if badly, and for nothing if so-so. Advice in the same scene is judged separately.
- A warning is never a lesson, and never advice for its habit.
- It's on her card, in the notebook and on the chart. The notebook says "dropped" only of one that has counted against you, and has other words for one that she has felt for herself or isn't listening to.

### Taking a move back

- "Take that back" undoes your last move, without asking: choosing, advising, staying quiet, stepping in, letting her feel it or turning the page. She's then just as if you had never made it.
- It never goes back two moves in a row. Once used, it's gone until you make another move, in every tab and after a reload.
- It never brings a kind back. It isn't shown after a handover, or after a turn of the page on which she takes a kind, and the move before either is then out of reach too.
- There's none in the last chapter or after it, so the turn of the page into that chapter is final.
- The last move of a childhood that was saved before there was such a button can be taken back too, unless today's rules skip that move.

### The ending

Each ending tells of one pick of her last day: the first that a warning turned, or else her first mishap if the day was hard, or else her best pick, the earliest among equals. She tells it herself if she calls or writes, and otherwise the book does. That page stays up for 40 seconds, and a result on which she quotes a warning for 15 in place of 9.

### Tabs and saving

Tabs share one childhood. If another tab has changed it, an open question is withdrawn, and a press on a page that's out of date only brings that page up to date. The last chapter waits while its tab is hidden, and gives you the page's whole time again when you come back. If the browser can't save, the page says so and the story goes on. In the last chapter that notice has no button.

## On a phone

- Two taps within half a second, both where one button stood, are one press of it, however far apart they are. That holds in the questions too, and for a third tap within half a second of the second. The mouse and the keyboard are left to Stet.
- Once the last chapter has opened, the page never scrolls you anywhere but by "Look back". If you're reading its words, the next title comes up in about the same place. If you're further down, what's near the top of the window stays there while the page grows above it.
- In the bar above the picture, each kind's token comes to rest wholly on its holder's half, and covers nothing. On the narrowest screens the tokens go under "Yours" and "Hers".
- A tap on a mark or a flag in "Looking back" shows the words that a mouse gets. They stay while you scroll, until you tap something else, press a key or point at a mark with a mouse. A tap on the words goes through to what's under them. Where two marks would overlap, the earlier one hangs below its line.
- The smallest screen that's looked after is **240 pixels wide with the usual text of 16 pixels, or 360 wide with text of 24**, which is fifteen times the text's size. From there up, no words, button or mark is cut off or covered, and nothing scrolls sideways. A long name may be shortened at the head of her side.

## What the story recalls

The story never says that something happened earlier in this childhood unless it did. Words and pictures recall a pick only if it was made, by either of you.

| The pick | What recalls it | Otherwise |
|-|-|-|
| Meeting the snail, at 4 | "Theo from the sandbox" | Theo shares her desk |
| Drums at 9, alone or with every club | Beans that may like drumming, and a drum poster at 14 | Opera, and a bicycle |
| Asking about the octopuses, at 10 | "Amara of the octopuses", her cereal, and the octopus that she's sent | Amara has the next locker, and is sent a cat |
| Earning the drum kit, at 15 | The kit on her wall at 18, and the band at 19 | A bicycle, and laundry |
| Helping with the rice, at 19 | "how long does rice keep" | Soup |

Her thoughts keep to this too. She says "years ago" only of advice that's at least two years old, and that your advice or your warning has let her down only if she went by it and it went badly.

To recall another pick, add it to rules/past.stet, write the second wording, and list it in page_tests/recalling.tests.

## Limits

- A save that's cut by hand, or reloaded after storage has filled, rewinds the story, so a kind can come back to you, and the last move that was saved can be taken back. Preventing that would take a server.
- A save is a list of moves that's replayed by the current rules. One from older rules opens and can be played to its end, but may replay differently, since a move that's no longer allowed is skipped. A version of the page from before warnings can't read a save that has one. One from before "Take that back" reads every save, but drops the note that you've just gone back.
- A damaged save opens at the cover without a word.
- After a failed save, two tabs can part for good.
- Forced colors hide the colorings, the leaves and the chart's outcomes.
- On a phone held sideways, a page opens at its picture, with its words below the window.
- A second tap in about the outermost pixel of a button can count as a new press.

## What's proved

These rules are proved for every sequence of moves, in site/src/rules. A move that you take back is dropped from the sequence. The proofs stop at the rules' answers: that the page draws those answers, and finds the right words for them, is only tested. They take the five ages, the scenes and how each habit turns out as given, and they don't cover a save that rewinds (see Limits).

- **Each kind belongs to one of you at a time, and none returns.** It becomes hers just when you hand it over, or a scene opens and she has reached the age at which she wants it. Each choice that you make for her takes two years off that age, and nothing else moves it. Once it's hers, you can't choose for her in it or step in.
- **You can do all that the story offers.** Until the last chapter you can advise her or stay quiet in every decision, and choose in any that's yours. You can step in just when her own pick is going badly in a kind that's yours. At any other time you can hand a kind over, with or without a warning.
- **She gains judgment only where she has felt the result.** She remembers just the habits that she picked herself and wasn't rescued from, with how they turned out and how old she was. She forgets none.
- **Her choices draw only on her own experiences and what she has heard from you.** She can't see how an option will turn out. She goes by what she has felt, the advice and warnings that you really gave, and how those have counted. Advice counts even if you rescued her from its result.
  - She never repeats a mistake that she has felt. If she has felt one of the options go well, she takes it whatever you say.
  - Short of that, she takes your advice on something that she hasn't felt. But if your tally is below zero, she chooses as if you had never spoken.
  - Advice that has counted against you never draws her back to its habit, and is never her reason. She may still take that habit if you advise it afresh, if she would have anyway, or if a warning leaves nothing that she likes better. While she's listening, your other advice still draws her.
  - If you stay quiet, she does what she was leaning toward. Her reason never cites a memory, advice or a warning that she doesn't have.
- **A kind carries one warning at most, given only as you hand it over, and never changed.** You can pick from just the habits of that kind that a scene has offered. Their order is only tested.
  - She leaves the warned option out and picks between the other two, except in the four cases under Warnings. In those she picks as if you hadn't warned her.
  - It's her reason just when she'd have picked otherwise without it. Only then is it counted, once, by how her pick went.
  - **It never outweighs what she has felt.** It never turns her from a habit that she has felt, or into a mistake that she has felt. It's never a lesson, and never advice for its habit.
- **She asks for help according to how your advice turned out.** Advice is counted as "How she works" describes, so advising the best option never counts against you, and advising the worst never counts for you. Until the last chapter, she asks before a decision exactly when your tally in that kind is above zero, whoever holds it.
- **Her ending follows from that.** She calls exactly when she would ask about three kinds or more, and writes when it's one or two. Her day is hard exactly when two or more of its choices went badly. The pick that the ending tells of is the one described under The ending.
- **Every game can be played to its end.** Some move is always allowed, each brings the end nearer, and no scene is skipped. In the last chapter only the clock can move, and before it the clock never can.
- **Any list of moves can be replayed,** even one that was edited by hand, without a panic. Adding moves to it never takes away a lesson or a kind of hers, or changes a warning.
- **Undoing a move never brings a kind back,** or changes its warning. The rules let any last move be undone, except a handover, a turn of the page on which she takes a kind, a move that today's rules skip, and any move once she's in the last chapter.
- Every scene has an option that goes well, one that's so-so and one that goes badly.

Three rules about the save are proved of the functions that edit it, in site/src/session.stet. That the page hands them the right save, stores just what they return and keeps it through a reload is only tested. So is that "Take that back" shows just when it would work.

- **Once a move is taken back, she's just as if you had never made it.**
- **You can never go back two moves in a row.** Taking back drops one move, and then does nothing until you make another that can be undone.
- **A tab that's out of date can't overwrite the childhood.** A move, a step back or starting over only changes the save that was on its page, and beginning never replaces a childhood that can be read.

Two more, in site/src/app.stet, rely on Stet's experimental model of a page.

- Only beginning, playing, taking back and starting over write to the save.
- Starting over needs a yes to a question. That it was the right question, about the same childhood, is only tested.

The compiler also checks, by two lines in package.stet, that only turn.stet asks the plot directly how a habit turns out, and that only questions.stet asks you to confirm anything. No rule is left to a check at run time, except that a save which can't be read opens at the cover.

## What's only tested

- All that the page shows: the shrinking menu, the list of warnings, the sliding cards, her questions and thoughts, the notebook, the chart and its figures, and that the last chapter draws no controls, even when saving fails. Twenty-one random childhoods, nine of them with warnings and three of those with moves taken back, are played on the page beside a plain model of the rules.
- That the last chapter's clock makes its moves and waits for you, and that all six endings can be reached.
- The five ages, and how she weighs a so-so memory. Her picks and your tally are compared with a plain model in 1,000 random childhoods, half of them with warnings.
- That the story and her thoughts recall only what happened, in 600 random childhoods, half of them with warnings. The tests look for a list of words and shapes, so a new reference to an earlier pick is caught only if it uses one of those.
- That each option's label, each lesson and each warning belong to the right habit, each result and each retelling in an ending to its own option or rescue, and each thing that she says as a kind crosses to that kind and the way that it crossed.
- That each scene has its own picture, with its options in the order of their words. The test knows each option's drawing by one shape in it.
- That the page fits a phone, and opens each scene at its top, and that a warning can be given by keyboard.
- That nothing is cut off or covered, on every page of four drawn childhoods from 240 pixels up, and in the questions at 240. A test can't enlarge the browser's text, so 360 pixels with text of 24 was checked by hand.
- That "Take that back" puts the page back as it was, is in view on a phone after a decision, and works by keyboard.
- That a double tap is one press, and never answers a question that it opened. Each kind of button is tapped at drawn places, on four screens.
- That the last chapter leaves you where you've scrolled to, from drawn places on four screens. Below the story, that relies on the browser's scroll anchoring.
- That each token is on its holder's half of the bar, and each card on its holder's side, for all 32 ways to share the kinds, at nine widths.
- That every mark and flag of the chart can be read by touch, inside the window, and still by mouse and keyboard.
- Saving: reloads, two tabs, a tab that has missed a save, double clicks, a save from older rules, and storage that's full, damaged or edited.

Nothing checks how the illustrations look, that every warning sounds equally sensible, or that the rest of the prose suits its scene, such as its opening lines or her question. Those were checked by eye.

## The code

| In site/src | What it has |
|-|-|
| rules/ | Her mind, who holds what, the plot, the moves and which can be undone, the warnings on offer and the picks that are recalled, with no vars or views |
| story/ | The words |
| art/ | The pictures, all SVG. Their colors are in site/paints.css |
| views/ | The parts of the page |
| session.stet | The saved childhood |
| taps.stet | What makes a double tap one press |

The page uses Stet's look, icons, dialogs and tooltips. A tooltip goes at a press, so the words for a tapped mark are in Stet's floating panel. It leaves out toasts for the news that a kind has changed hands, since that should stay up for the whole scene and survive a reload, and for "Take that back", which has to wait until your next move and survive a reload too. The warnings are the browser's own radio buttons, since there are seven choices at most and you should see them all. It's always light, as a printed book is.
