# Letting Go of the Seat

A picture book about raising a daughter, in which the choices run out. It has 25 illustrated scenes, from her socks at three to a day on her own at nineteen, and takes about a quarter of an hour.

In each scene you can **choose for her**, **advise her** or **stay quiet**. If her own choice goes badly while that kind of decision is still yours, you can step in or let her feel it. The five kinds (clothes, friends, routes, money and time) slide from your side of the page to hers, when you hand them over or when she takes them. The last chapter has no buttons. You watch her day, and she decides whether to call home. There are six endings, and afterward a chart of the whole childhood. Your place is kept in the browser.

    stet run --watch    # serves it at http://127.0.0.1:8080
    stet prove          # proves the claims
    stet test           # runs the tests, some of them in Chromium
    stet release        # writes the site to site/dist

It's written in Stet, whose pages are experimental. It has only been tried in Chromium.

## How she works

This spoils the game a little.

- Every option is a case of a *habit*, such as taking a shortcut, and a habit always turns out the same way. That's how the socks at three bear on the hike at eleven.
- She takes the option that her memories and your advice favor most. In a tie she takes the first one, which is nearest to hand. Nothing is random.
- Advice that she follows counts for you if it goes well, and against you if it goes badly. Advice that she passes over counts for you if her own pick goes badly, and against you if it goes well. Each kind has its own tally. Above zero she asks you, and below zero she stops listening.
- She takes the five kinds at 9, 11, 13, 15 and 17. Each time that you choose for her, she wants that kind two years sooner.
- She calls home if she would ask you about three kinds or more, and writes if about one or two. What she says depends on her day, which is a hard one if two things or more went badly.

## What's proved

These hold for every sequence of moves. The claims are in site/src/rules.

- **Each kind belongs to one of you at a time, and none returns.** Once it's hers, you can't choose for her in it or step in. She has each kind by its age above, whatever you do.
- **She gains judgment only where she has felt the result.** She learns about a habit only when she picked it herself and wasn't rescued, and then she always does. What she learns is how it really turned out.
- **Her choices draw only on her own experiences and the advice that she has heard.** Given the same options in the same order, two daughters who have felt and heard the same choose alike. The advice that she remembers is just the advice that you gave. She doesn't repeat a mistake that she has felt while there's another way, and if she has felt any of the options go well, she takes one of those whatever you say.
- **She asks for help according to how your advice turned out.** She would ask about a kind exactly when your advice there has helped more often than it has misled. Advising the best option never counts against you, and advising the worst never counts for you. She calls home exactly when she would ask about three kinds or more.
- **In the last chapter the rules accept no move but the clock's.** Until the end, some move is always allowed.
- Every scene has an option that goes well, one that's so-so and one that goes badly.

One more claim, in site/src/app.stet, says that the page only calls the function that forgets a childhood after you've said yes. It relies on Stet's experimental model of a page.

## What's only tested

- All that the page shows: the shrinking menu, the sliding cards, her questions, the notebook, the chart and its figures, and that the last chapter draws no controls.
- The last chapter's clock, that every game reaches an ending, and that all six endings can be reached.
- The two years that each choice takes off, how much your advice sways her, and whether her last day counts as hard.
- That each option's words belong to the right habit.
- Saving: reloads, two tabs, double clicks, and storage that's full, damaged or edited. Only the moves are saved, and they're replayed through the rules.

The illustrations were checked by eye.

## The code

| In site/src | What it has |
|-|-|
| rules/ | Her mind, who holds what, the plot and the moves, with no vars or views |
| story/ | The words |
| art/ | The pictures, all SVG. Their colors are in site/paints.css |
| views/ | The parts of the page |
| session.stet | The saved childhood |

The page uses Stet's look, icons, dialogs and tooltips. It leaves out toasts for the news that a kind has changed hands, since that should stay up for the whole scene and survive a reload. It's always light, as a printed book is.
