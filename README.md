# Do Not Read This Sign

You're an inspector at the Ministry of Signs. File each sign left or right by its **ink**, its **position** or its **arrow**, whichever the supervisor's board says, while its word insists otherwise. After 75 signs, or about two minutes, a certificate separates the delay that reading cost you from the delay that switching rules did.

Press **←** or **F** for the left tray, and **→** or **J** for the right, or tap the trays. Red ink goes left, and blue goes right. **Esc** pauses, and **Space** goes on. There's a short training. Finished inspections are kept in your browser, and an unfinished one is lost if you reload.

The page is HTML and SVG, written in Stet. Stet's pages are experimental, and this one has only been tried in Chromium. These commands need Node 22.15 or later, and some tests need Chromium.

    stet run --watch    # serves the page
    stet prove          # proves its claims
    stet test           # runs its tests
    stet release        # writes the site to site/dist

## How it measures

A session has three shifts, each of one warm-up sign and 24 timed ones. The 72 timed signs fall into 18 groups of four: three rules, times three kinds of word (helpful, meaningless, misleading), times whether the rule has just changed. Every group has the same four mixes of ink, position and arrow.

- An answer is **valid** if it's right, isn't the first after a break or a pause, and takes from 150 to 4,000 ms. Leaving the tab pauses the session.
- The **reading delay** is the average of the misleading groups, less that of the helpful ones. The **switching delay** is the same for a new rule against a repeated one. Each group has equal weight, so that uneven mistakes don't leak one delay into the other.
- Each delay has a **margin** of two standard errors. One session is a small sample, and the certificate says when a delay could be chance. The personnel file averages your certificates, which narrows the margin. The rank is a joke, and ignores the margin.

## The rules that it keeps

These are proved, for every call that returns:

- **Every sign has exactly one right answer under a rule,** and only the property that the rule names decides it (`signs.stet`).
- **A full session has equal numbers of helpful and misleading signs for each rule:** eight of each, however it's shuffled (`deck.stet`). The build counts the two fixed decks, and the proof carries that count through the deal.
- **No sign is skipped or filed twice,** each is judged by the rule that it was dealt with, and an answer is taken only while a sign is showing (`session.stet`).
- **Wrong answers are excluded from the timing.** The outcome is the same as if they had never been given (`verdicts.stet`).
- **Too few valid answers produce no verdict.** There's a verdict exactly when at least 54 answers are valid and every group has one (`verdicts.stet`, `filings.stet`).

These are only tested:

- Dealing and measuring always finish, without a panic.
- The words are classed as helpful, meaningless or misleading as a person would class them.
- The 18 groups hold the same four signs, and each answer is put in the right group.
- The delays, margins and averages are right. A made-up inspector's known delays are recovered exactly, wherever the mistakes fall.
- The page draws the rule and the sign that it judges by, times answers correctly, and shows the right figures, plots and tables. The page tests play whole sessions from what's drawn.

No test hears the sounds or checks the printout. The limits above were chosen by judgment, and haven't been tried on real players.

## The code

In site/src, rules/ has the plain functions and their claims, and views/ has what's drawn. office.stet holds the session and its clock, and archive.stet holds what's saved.

It uses Stet's look, icons, data_table, dialog, toasts and shortcuts. From shortcuts it leaves the palette, the help sheet and the key caps, since the keys are painted on the trays. The card between shifts isn't a dialog, because the rule and the trays have to stay in plain view around it.
