# Reviews

## 2027-01-09, of fca6a6c

One small bug. The rules themselves held in everything that I tried.

### What I tried

All of this was on the built site, in Chromium, with emulated touch and no real phone.

- 120 random childhoods, with warnings and about 1,400 moves taken back, beside a separate model of the rules. Her picks, lessons, cards, questions and endings all matched, and each move taken back left the page's words as they had been.
- Some 250 double taps, 11 px apart, at three phone sizes and many scroll positions, and more on the dialogs' buttons. None made a second move. Then wider ones, which found the bug.
- Held and repeated keys, two tabs, coming back by Back, and the last chapter in real time in two windows.
- Storage that's blocked, full, or full and then freed, and a save that's cut short.
- Long and odd names at 320 px. I also read every scene's words and looked at its picture, for anything recalled that might not have happened.

### Bug

**A double tap lands on "Take that back", or goes through it, if the two taps are 30 px apart.** That's about 5 mm on a phone, and both taps are well inside the first button.

- **Input:** On a 390×664 touch screen, begin, and advise "Two odd wool socks". Scroll down 411 px, so that "Turn the page" is in the middle of the screen. Tap it at (336, 351), and 0.2 seconds later at (306, 351).
- **Right answer:** "Three Ways to the Park". The ticket says, "A double tap on another button mustn't land on it, and a double tap on it mustn't make a new move."
- **What it did:** It turned the page and took that back. You're in "The Sock Drawer", and the button is gone. Gaps of 0.14 and 0.37 seconds did the same. Taps 28 px apart or less were dropped, as they should be.
- **The other way around:** At 844×300, advise the same socks and turn the page. Scroll until "Take that back" is 255 px down, and tap (745, 255) and then (715, 255). It should stop at the socks' result. It took the turn back and then turned the page again.
- **Where it costs most:** At 390×664, in "Three Ways to the Park", scroll the sidewalk's "Advise" to 395 px down, and double-tap its right end in the same way. The second tap turns the page, so the result goes unread and the advice can no longer be taken back.

### Gaps for the owner to decide

I don't count these as bugs, since each looks deliberate or comes with a notice, but each could hurt a player.

1. **Some slips can't be taken back.** This is README.md's open question. Choose "Tell him that she's furious" at eight and turn the page: she takes clothes and friends, and there's no button. Even if you always stay quiet, that's so of the turns into 9, 11, 13, 15 and 17. A handover is final too, though its dialog asks first.
2. **Full storage and a reload undo both "none returns" and "never two in a row".** Stay quiet, let her feel it, and fill the storage. Turn the page, hand over money, stay quiet, take that back, and reload. Money is yours again, and "Take that back" works a second time. The page had said that it couldn't save, and README.md has this under Limits.
3. **After a failed save, tabs can part for good.** With storage full, play on to "The Sandbox". Free the storage, open a second tab, which is back at the socks, and turn its page. The first tab keeps its own childhood, and still says that it can't save when you next move, though there's room. With only one tab, saving resumes.
4. **A damaged save opens at the cover without a word.** Cut five characters off its end, and the childhood seems never to have been.
5. **On a phone held sideways, the button is out of sight after a turn of the page.** At 844×390 it's 72 px below the window, with the scene's title. The ticket asks that it be easy to find on a phone.
