# Reviews

## 2027-01-09, of fca6a6c

One small bug. The rules themselves held in everything that I tried.

### What I tried

All of this was on the built site, in Chromium, with emulated touch and no real phone.

- 120 random childhoods, with warnings and about 1,400 moves taken back, beside a separate model of the rules. Her picks, lessons, cards, questions and endings all matched, and each move taken back left the page's words as they had been.
- Some 250 double taps, 11 px apart, at three phone sizes and many scroll positions, and more on the dialogs' buttons. None made a second move. Then wider ones, which found the bug.
- Held and repeated keys, two tabs, coming back by Back, and the last chapter in real time in two windows.
- Storage that's blocked, full, or full and then freed, and a save that's cut short.
- Long and odd names at 320 px. I also read every scene's words and looked at its picture, for anything recalled that might not have happened.

### Bug

**A double tap lands on "Take that back", or goes through it, if the two taps are 30 px apart.** That's about 5 mm on a phone, and both taps are well inside the first button.

- **Input:** On a 390×664 touch screen, begin, and advise "Two odd wool socks". Scroll down 411 px, so that "Turn the page" is in the middle of the screen. Tap it at (336, 351), and 0.2 seconds later at (306, 351).
- **Right answer:** "Three Ways to the Park". The ticket says, "A double tap on another button mustn't land on it, and a double tap on it mustn't make a new move."
- **What it did:** It turned the page and took that back. You're in "The Sock Drawer", and the button is gone. Gaps of 0.14 and 0.37 seconds did the same. Taps 28 px apart or less were dropped, as they should be.
- **The other way around:** At 844×300, advise the same socks and turn the page. Scroll until "Take that back" is 255 px down, and tap (745, 255) and then (715, 255). It should stop at the socks' result. It took the turn back and then turned the page again.
- **Where it costs most:** At 390×664, in "Three Ways to the Park", scroll the sidewalk's "Advise" to 395 px down, and double-tap its right end in the same way. The second tap turns the page, so the result goes unread and the advice can no longer be taken back.

### Gaps for the owner to decide

I don't count these as bugs, since each looks deliberate or comes with a notice, but each could hurt a player.

1. **Some slips can't be taken back.** This is README.md's open question. Choose "Tell him that she's furious" at eight and turn the page: she takes clothes and friends, and there's no button. Even if you always stay quiet, that's so of the turns into 9, 11, 13, 15 and 17. A handover is final too, though its dialog asks first.
2. **Full storage and a reload undo both "none returns" and "never two in a row".** Stay quiet, let her feel it, and fill the storage. Turn the page, hand over money, stay quiet, take that back, and reload. Money is yours again, and "Take that back" works a second time. The page had said that it couldn't save, and README.md has this under Limits.
3. **After a failed save, tabs can part for good.** With storage full, play on to "The Sandbox". Free the storage, open a second tab, which is back at the socks, and turn its page. The first tab keeps its own childhood, and still says that it can't save when you next move, though there's room. With only one tab, saving resumes.
4. **A damaged save opens at the cover without a word.** Cut five characters off its end, and the childhood seems never to have been.
5. **On a phone held sideways, the button is out of sight after a turn of the page.** At 844×390 it's 72 px below the window, with the scene's title. The ticket asks that it be easy to find on a phone.

## 2027-01-09, a second look, of a301919

Three bugs, all in the page and on phones. The first is the double tap above, in a place where it loses a childhood. I found nothing wrong in the rules.

### What I tried

I looked where the review above didn't. Again it was the built site, in Chromium, with emulated touch and no real phone.

- The last chapter in real time, at five window sizes, while scrolled to its words or far below them.
- 63 states of the page, at 13 sizes from 280 to 2,560 px wide and three text sizes, for anything cut off or covered.
- "Looking back" by touch and by mouse, and double taps on "Raise another".
- Dark and high-contrast modes, the focus in both dialogs, and quitting the browser after a move.
- Every way to play one kind through its five scenes, with any handover made before one of its decisions. That's 52,420 ways, packed into 14,720 saves and opened at the end. The chart's marks, the number of lessons, the cards and the ending all matched a separate model.

### Bugs

**1. A double tap on "Raise another" erases the childhood, before you can read the question.** As above, the taps have to be 30 px apart. But this can't be taken back, and the button isn't one of the story's moves.

- **Input:** On a 390×664 touch screen, stay quiet throughout, and watch to the end. Scroll until the middle of "Raise another" is 379 px down. Tap (216, 379), and 0.2 seconds later (246, 379). Both are inside the button.
- **Right answer:** "Start over?" is up, and the childhood is kept. README.md says, "Starting over needs a yes to a question," and half of a double tap is no answer.
- **What it did:** The second tap pressed "Forget it, and start over". You're at the cover, and the save is empty. Gaps of 0.12 and 0.35 seconds did the same, and so did 360×640. With taps 28 px apart the childhood was kept.

**2. As the ending begins, the page scrolls by itself, and on a phone held sideways that hides all of its words.**

- **Input:** At 844×390, turn the page from "The Night Before". Swipe down the page by 440 px, so that you can read her day. Then only watch, for 90 seconds. Don't reload, since it doesn't happen after a reload.
- **Right answer:** The words stay in view, as they do for the ten pages before. The book has told you, "There's nothing for you to press. Watch," and this is where she decides whether to call.
- **What it did:** At "Ten at Night" it jumped back by 363 px, which left the title 46 px below the window and only the picture in sight. It stayed there for "She Doesn't Call". You can scroll down again, but "Ten at Night" is up for just 11 seconds, and "Her day" doesn't keep it. The words also left the window at 844×340 and 667×375. At 390×664 it jumped by 171 px, and at 1024×600, with a mouse, to the top.

**3. On a narrow phone, clothes never gets to her side of the bar above the picture.**

- **Input:** At 320×568, stay quiet until she takes clothes, at nine. Or hand clothes over in the first scene.
- **Right answer:** Four tokens under "Yours", and the shirt under "Hers". SPEC.md says that kinds "slide from your side of the page to hers", and on a phone this bar is the only such slide in sight, since the cards are below the scene.
- **What it did:** The shirt stops on your half, and all but 3 px of it is hidden behind your money token. "Hers" looks empty, just above "She has taken over clothes." At 360 px it stops in the middle, more than half hidden behind your time token. From 375 px nothing overlaps. The cards below are right.

### Gaps for the owner to decide

These are besides the five above, which I didn't try again.

1. **On a touch screen, the chart's marks can't be read.** With a mouse, a mark in "Looking back" says "Age 3: The gray pair that matches…", and a flag quotes your warning. Tapping a mark or holding a flag shows nothing, so the chart never says which pick a mark stands for.
2. **On a phone held sideways, the last chapter opens with no words in sight, and its clock is running.** At 844×390 the title is 107 px below the window, and the line that tells you to watch is further down. The first page goes after nine seconds.
3. **High-contrast mode hides whatever is told by color alone.** With forced colors, the cover's four colorings are invisible. So are the leaves for her lessons, and the chart's lines, outcomes and rings for a warning's turn.
4. **Large text is cut off on a phone.** At 360 px, with the browser's text at 24 px, "Stay close, and let her feel it" loses its left end, and "Looking back" runs off its sheet. With text at 20 px, that happens at 320 px and not at 360.
