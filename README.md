# Letting Go of the Seat

This is a picture book about raising a daughter, in which the choices run out. Its 25 scenes go from her socks at three to a day on her own at nineteen, and take about a quarter of an hour. It's a web page with no server, written in Stet, and it keeps your place in the browser.

## Running it

    stet run

Open http://127.0.0.1:8080. Press "Take hold of the seat", and then "Advise" under "Two odd wool socks". The page says:

> She learns: “Dress for the day I’m going to have.”
>
> Your advice helped. On balance, she would ask you about clothes.

Press "Turn the page", and you're in "Three Ways to the Park".

`stet prove` proves the claims, `stet test` runs the tests, some of them in Chromium, and `stet release` writes the site to site/dist.

## How to play

In each scene you can **choose for her**, **advise her** or **stay quiet**. If her own pick goes badly, you may be able to **step in**, or you can let her feel it. Five kinds of decision (clothes, friends, routes, money and time) slide from your side of the page to hers, when you **hand them over** or she takes them. You can send a **warning** with one that you hand over. If your thumb slips, you can **take that back**.

The last chapter has no buttons. You watch her day, and she decides whether to call home. There are six endings, and then "Looking back" charts the whole childhood.

## The rules, which are proved

These spoil the game a little. Every option is a case of a *habit*, such as taking a shortcut, and a habit always turns out the same way. That's how the socks at three bear on the hike at eleven.

The rules are proved for every sequence of moves, except where a sentence says otherwise. The proofs take the scenes, the five ages and each habit's outcome as given. They stop at the rules' answers, so it's only tested that the page shows those.

**Each kind belongs to one of you at a time, and none returns.** It becomes hers just when you hand it over, or when a scene opens and she has reached the age at which she wants it. Those ages start at 9, 11, 13, 15 and 17. Each choice that you make for her takes two years off that kind's age, and nothing else moves it.

**You can do all that the story offers.** Until the last chapter, you can advise her or stay quiet in every decision, and choose in just those that are yours. You can step in just when her own pick is going badly in a kind that's yours. At any other time you can hand a kind over.

**She gains judgment only where she has felt the result.** She remembers just the habits that she picked herself and wasn't rescued from, with how they turned out and how old she was. She forgets none.

**She goes by what she has felt and heard.** She can't see how an option will turn out, and nothing is random. She takes the option that her memories and your words favor most, and in a tie the first, which is nearest to hand. How she weighs a so-so memory is only tested.

- She never repeats a mistake that she has felt. If she has felt an option go well, she takes it whatever you say.
- Short of that, she takes your advice on something that she hasn't felt, unless she has stopped listening.
- Your past advice for a habit draws her a little, until any advice for that habit counts against you. Then it never draws her again, and is never her reason. She takes that habit only if you advise it afresh, which has its full weight, if she would have anyway, or if a warning leaves nothing that she likes better.
- If you stay quiet, she does what she was leaning toward. Her reason never cites a memory, advice or a warning that she doesn't have.

**Advice counts by how it turned out,** in a tally for each kind. Advice that she follows counts for you if it goes well, and against you if it goes badly. Advice that she passes over counts for you if her own pick goes badly, and against you if it goes well. A so-so result counts for nothing, and stepping in doesn't change the count. So advising the best option never counts against you, and advising the worst never counts for you. Until the last chapter, she asks you before a decision exactly when that kind's tally is above zero, whoever holds it. Below zero she stops listening, and chooses as if you had never spoken.

**A kind carries one warning at most.** You can give it only as you hand the kind over, and it's never changed. It can be against any habit of that kind that a scene has offered so far, this one included.

- She leaves that habit's option out, and picks between the other two as usual. But the warning has no effect if she has felt that habit, if you advise it in the scene at hand, if she has stopped listening, or once the warning has counted against you, which is when she *drops* it.
- It *turns* her when she'd have picked that option without it. Exactly then it's her reason, and it counts once in the tally, by how her pick went, as advice that she followed would. That holds on her last day too, and advice in the same scene is judged separately.
- It never turns her from a habit that she has felt, or into a mistake that she has felt. Nothing keeps it from turning her to a so-so one, or to one where your advice once failed. It's never a lesson, and never advice for its habit.

**Her ending follows from the tallies.** She calls if three or more are above zero, writes if one or two are, and is otherwise silent. What she says depends on her day, which is hard just if two or more of its picks went badly. The ending tells of one pick of that day: the first that a warning turned, or else her first mishap if the day was hard, or else the earliest of her best.

**Every game can be played to its end.** Some move is always allowed, each brings the end nearer, and no scene is skipped. Every scene has an option that goes well, one that's so-so and one that goes badly. In the last chapter only the clock can move, and before it the clock never can.

**Your last move can be taken back,** and she's then just as if you had never made it. That never brings a kind back or changes its warning. The only final moves are a handover, a turn of the page on which she takes a kind, the turn into the last chapter and all that follows it, and a move that today's rules skip. You can never go back two moves in a row, or past a move that's final.

**Any list of moves can be replayed** without a panic, even one that was edited by hand. Adding moves never takes away a lesson or a kind of hers, or changes a warning.

**A tab that's out of date can't overwrite the childhood.** A move, a step back or starting over changes only the save that was on its page, and beginning never replaces a childhood that can be read. This and taking back are proved of the functions that edit the save. That the page hands them the right save, and stores what they return, is only tested.

**Nothing else writes to the save, and starting over needs a yes.** These two proofs rely on Stet's experimental model of a page. That the yes was to the right question, about the same childhood, is only tested.

The compiler also checks that only rules/turn.stet asks the plot how a habit turns out, and that only views/questions.stet asks you to confirm anything. The one check that's left to run time is whether a save can be read.

## The page, which is only tested

Twenty-one random childhoods are played on the page beside a plain model of the rules, nine with warnings and three of those with moves taken back. Her picks and your tallies are compared with another model in 1,000 more. Tests also cover the five ages, all six endings and each rule below.

**Warnings.** You can hand a kind over with no warning, or back out. The list is in the order that the story offered the habits. It marks those that she has felt, and says nothing of how any turns out. Your warning goes on her card, in the notebook and on the chart. The notebook says "dropped" only of one that has counted against you, and has other words for one that she has felt for herself or isn't listening to.

**Taking back.** The button shows just when it would work, even in a save from before it existed, and doesn't ask first. It puts the page back as it was. Once used, it's gone until you make another move, in every tab and after a reload. On a phone it's in view after a decision. It works by keyboard, as giving a warning does.

**The last chapter.** It waits while its tab is hidden, and gives you the page's whole time again when you come back. A scene's page stays up for 9 seconds, a result on which she quotes a warning for 15, and the ending for 40. She tells of her pick herself if she calls or writes, and otherwise the book does. In that chapter the page never scrolls you anywhere but by "Look back". If you're reading the story, the next title comes up in about the same place. Further down, what's near the top of the window stays there, which relies on the browser's scroll anchoring.

**Tabs and saving.** Tabs share one childhood. If another tab changes it, an open question is withdrawn, and a press on a page that's out of date only brings that page up to date. If the browser can't save, the page says so and the story goes on. In the last chapter that notice has no button.

**Double taps.** Two taps within half a second, both where one button stood, are one press of it, however far apart they are. That holds in the questions too, and for a third tap within half a second of the second. The mouse and the keyboard are left to Stet, and a double click makes one move.

**Small screens.** Each scene opens at its top. From 240 pixels wide with text of 16 pixels, or 360 with text of 24, no words, button or mark is cut off or covered, and nothing scrolls sideways. A long name may be shortened at the head of her side. Each card rests on its holder's side, and each token wholly on its holder's half of the bar, where it covers nothing. On the narrowest screens the tokens go under "Yours" and "Hers". A test can't enlarge text, so text of 24 was checked by hand.

**The chart.** A tap on a mark or a flag shows the words that a mouse or the keyboard gets, inside the window. They stay while you scroll, until you tap something else, press a key or point at a mark with a mouse. A tap on the words goes through to what's under them. Where two marks would overlap, the earlier one hangs below its line.

**Words and pictures.** Each label, lesson, warning, result, retelling and thing that she says as a kind crosses is tested against what it belongs to. Each scene has its own picture, with its options in the order of their words, though the test knows each drawing by just one shape. How the pictures look, whether every warning sounds equally sensible, and whether the rest of the prose suits its scene were only checked by eye.

**The story recalls only what happened,** whichever of you picked it.

| The pick | What recalls it | Otherwise |
|-|-|-|
| Meeting the snail, at 4 | "Theo from the sandbox" | Theo shares her desk |
| Drums at 9, alone or with every club | Beans that may like drumming, and a drum poster at 14 | Opera, and a bicycle |
| Asking about the octopuses, at 10 | "Amara of the octopuses", her cereal, and the octopus that she's sent | Amara has the next locker, and is sent a cat |
| Earning the drum kit, at 15 | The kit on her wall at 18, and the band at 19 | A bicycle, and laundry |
| Helping with the rice, at 19 | "how long does rice keep" | Soup |

She says "years ago" only of advice that's at least two years old, and that your advice or your warning has let her down only if she went by it and it went badly. The tests search 600 random childhoods for a list of words and shapes, so they miss a reference that uses none of those. To recall another pick, add it to rules/past.stet, write the second wording, and list it in page_tests/recalling.tests.

## Limits

- Stet's pages are experimental. This one has only been tried in Chromium, with emulated touch and no real phone.
- A save that's cut by hand, or reloaded after storage has filled, rewinds the story. A kind can then come back to you, and the last move that was saved can be taken back. The proofs don't cover that, and preventing it would take a server.
- A save is a list of moves that's replayed by today's rules. One from older rules can be played to its end, but may replay differently, since a move that's no longer allowed is skipped.
- A version of the page from before warnings can't read a save that has one. One from before "Take that back" reads every save, but drops the note that you've just gone back.
- A damaged save opens at the cover without a word.
- After a failed save, two tabs can part for good.
- Forced colors hide the colorings, the leaves and the chart's outcomes.
- On a phone held sideways, a page opens at its picture, with its words below the window.
- A second tap in about the outermost pixel of a button can count as a new press.

## The code

| In site/src | What it has |
|-|-|
| rules/ | The rules and their proofs. promises.stet says what a move may do, rule by rule |
| story/ | The words |
| art/ | The pictures, all SVG. Their colors are in site/paints.css |
| views/ | The parts of the page |
| session.stet | The saved childhood |
| taps.stet | What makes a double tap one press |
| page_tests/ | A file of tests for each subject that spans several views. Other tests lie beside their code |
| test_helpers/ | The steps that the page's tests share |

The spec functions and the two plain models, page_tests/childhood_model.tests and rules/picks_model.tests, repeat the rules on purpose. Keep them apart from the code that they check.

The page uses Stet's look, icons, dialogs and tooltips, and is always light, as a printed book is. A tooltip goes at a press, so a tapped mark's words are in Stet's floating panel. It leaves out toasts, since the news that a kind has crossed has to last the whole scene, "Take that back" has to wait for your next move, and both have to survive a reload. The warnings are the browser's own radio buttons, since there are seven choices at most and you should see them all.
