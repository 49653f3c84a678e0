# Do Not Read This Sign

This page is a game that measures how much reading slows you down when you're trying not to read. You're an inspector at the Ministry of Signs. You file each sign left or right by its **ink**, its **position** or its **arrow**, whichever the supervisor's board says, while its word insists otherwise. After 75 signs, or about two minutes, a certificate separates the delay that reading cost you from the delay that switching rules did.

## Earn a first certificate

The page is HTML and SVG, written in Stet, and needs Node 22.15 or later. Run this in the project's folder, and open the address that it prints.

    stet run

1. Choose **Start with training**, and then **Ready**. The board says Ink, and the first sign is MEMO in red.
2. Red ink goes left, so press **←** or **F**, or tap the left tray. The sign is stamped "Filed". For the right tray, press **→** or **J**.
3. After training's 12 signs, choose **Begin inspection**, and then **Ready**. File three shifts of 25 signs, and keep an eye on the board. **Space** starts each shift, and **Esc** pauses.
4. If at least 54 answers were valid, and they cover every kind of sign, you get a certificate. Type your name on it. It stays in your browser, in the personnel file on the first screen.

You can also have the tests' own player earn one. It takes 80 ms longer over a misleading word, and 130 ms longer after a change of rule.

    stet eval site/src/app.stet 'tab = player.seated(); _ = player.play(tab); player.text_of(tab, ".award strong, .delay")'

It prints `"Habitual Reader | +80 ms | +130 ms"`, and then what the page shows.

## What's proved, and what's only tested

Stet proves these of the code that deals, judges and measures, provided that it finishes without a panic:

- Every sign has exactly one right answer, and every round has as many helpful signs as misleading ones for each rule.
- No sign is skipped or answered twice, and each is timed from its appearance to the press.
- No wrong answer's time is averaged, and too few valid answers produce no verdict.
- Putting saved rounds together loses none, and no average mixes different names.

The sums themselves are only tested: every delay, margin, average and score. So is that dealing and measuring always finish, without a panic.

The page around that code is only tested too: what it draws, which presses and times it passes on, when it pauses, and what it saves and erases. Just two rules are proved of the page itself, about dealing and shredding, and they rest on Stet's experimental model of a page.

Stet's pages are experimental, and this one has only been tried in Chromium. Nobody has listened to the sounds, or tried a screen reader.

    stet prove            # proves the claims
    stet test --scripts   # runs the tests, and the scripts in test/; many need Chromium
    stet release          # writes the site to site/dist

## The rules

Below, a sentence in **bold** is proved, in the file that's named after it. The rest is only tested, and each section ends by saying where.

### Signs and the deal

- **Every sign has exactly one right answer under a rule, and only the property that the rule names decides it. Red ink goes left and blue right, and a position or an arrow goes to its own side. A word is helpful if it names the right tray, by side or by color, and misleading if it names the other** (`signs.stet`).
- A *round* is 75 signs, in three shifts of one warm-up sign and 24 timed ones. The 72 timed signs fall into 18 *groups* of four: three rules, times three kinds of word (helpful, meaningless, misleading), times whether the rule has just changed. Every group has the same four mixes of ink, position and arrow, and under each rule a word goes as often to one tray as to the other.
- **Every round is dealt eight helpful and eight misleading signs for each rule, however it's shuffled** (`deck.stet`). None of those opens a shift, and each saved round is one whole deal. **Rounds that are balanced make a balanced certificate** (`certificates.stet`).
- **Every deal starts from a random number** (`app.stet`). Each round has a new order, and a sign's place in it gives away neither its rule nor its tray, nor a timed sign's kind of word.
- The deck has a sign for each rule and switch that the supervisor calls. This is checked on every deal, which would panic otherwise.

See rules/deck.tests and rules/rota.tests.

### At the desk

- The desk draws the rule and the sign that it judges by. The rule shows for 450 ms before every sign, whether or not it has changed.
- **No sign is skipped or answered twice, and each is judged by the rule that it was dealt with. A first answer is taken exactly when the sign is showing and the press wasn't made before it appeared. The deal never changes during a round, and nor does an answer, except by refiling** (`session.stet`).
- **An answer's time runs from the sign's appearance to the press, and is never negative** (`session.stet`). A sign appears in the frame that draws it. A press is the moment that the key, the finger or the left mouse button goes down, however late the page hears of it.
- Esc, the Pause button, hiding the tab and losing the focus each pause the session, and Space goes on.
- **A sign that a break or a pause holds up is a warm-up, and is never valid, even if it was seen before the pause. Every other sign counts as "new rule" or "same rule" by comparison with the one just before it, even if that was misfiled** (`session.stet`).
- Each answer or refiling starts the right tone, unless it's muted, and counts even if the browser refuses sound.

See office.tests, which plays from the markup. test/live.mjs plays the built page on a real clock, and test/pixels.mjs reads each training sign's color, side and arrow from screenshots.

### Refiling

- **A sign is refiled exactly when its "Misfiled" stamp is up and the right tray is chosen, by a press that wasn't made before the mistake. It's then filed correctly, and timed from its appearance to that press. Its first press stays on record, no other answer changes, and none is added** (`session.stet`).
- That goes for a key, a click or a tap, and for any sign in training, an inspection or overtime, including a round's last. The card before the first sign says so.
- The stamp changes to "Refiled", the sign goes to its tray with a right answer's tone, and the supervisor says "Better late." The session moves on 450 ms after that press, which never answers the next sign.
- The wrong tray again does nothing, and nor does a key that's held down, or any tray once a sign is filed or refiled. Once the stamp is gone, by time or by a pause, the sign stays misfiled. A pause after a shift's last answer leaves the stamp up, so that sign can still be refiled.
- A refiled sign counts as filed correctly on the progress strip, in the supervisor's "in a row", at the tea break, at the end of training and on the certificate. It isn't valid, so an inspector can file 75 of 75 correctly and still get no verdict.
- Beside "filed correctly", a certificate or a notice says how many were refiled. The ledger marks and counts them, and says why they aren't valid. If there are none, as in a round that was saved before there was refiling, the report doesn't mention it.

See refiling.tests.

### How it measures

- **An answer is valid if it's right at the first press, isn't a warm-up, and takes from 150 to 4,000 ms** (`filings.stet`). The answer after a mistake counts like any other. **A round's result is the same as if its wrong answers, and all others that aren't valid, were struck out** (`verdicts.stet`). They're in no timing figure or plot.
- **A round earns a verdict exactly when at least 54 of its answers are valid and each of the 18 groups has one. If it's refused, the reason is true. A valid answer belongs to the group of its own rule, word and switch, and to no other** (`verdicts.stet`, `samples.stet`). Such a round *counts*, and any other is *void*. With no verdict, you get a *notice* in place of a certificate.
- A valid answer is a *lapse* if it took more than twice the median of its round's valid answers with the same rule and switch, whatever their words, itself included. An even number's median is halfway between the middle two. This is done once, and if all of a group's valid answers would be lapses, none of them is. **Lapses are set aside, and no other valid answer is. That leaves no group without a time, and never makes a round void** (`lapses.stet`, `verdicts.stet`). A lapse is still valid, but its time is in no average, margin or plot.
- **When rounds are combined, no time from a wrong answer, a lapse or a void round is averaged. There's a combined verdict exactly when some round counts, and it says truly how many do** (`verdicts.stet`). A certificate hands its rounds to these rules each by itself. People get quicker with practice, so each counted round keeps its own 18 groups.
- The *reading delay* is the average of the misleading groups, less that of the helpful ones. The *switching delay* is the same for a new rule against a repeated one. Each group has equal weight, so that uneven mistakes don't leak one delay into the other.
- Each delay has a *margin* of two standard errors. Each compared group brings its own sample variance (with n − 1), divided by its own number of times. A group with just one left uses the variance pooled over its own round's 18.
- Lapses and margins are worked out afresh from the answers, for saved inspections too.
- A delay *could be chance* when, as shown and without its sign, it's no more than its margin as shown. The *rank* is chosen by the reading delay alone. **A rank ends in "(provisional)" exactly when its delay could be chance, and the sentence under a delay says so in just the same cases** (`findings.stet`). The mark is on the certificate, the printout, the copied result and the personnel file.

See rules/verdicts.tests, which checks the sums against known delays and against rules/auditor.tests. The tests in views/ read back the figures, plots and tables.

### Overtime

One round is often too short to tell a delay from chance, so *Work overtime* adds a freshly dealt round to a certificate, up to five in all. Decide how many rounds to work before you look at the result. Stopping as soon as "provisional" disappears makes a fluke likelier, since every look gives chance another try.

- Any certificate with fewer than five rounds offers overtime, as its main button while the rank is provisional. A notice offers none, and nor does a certificate that another tab has shredded. The card before the first sign says whose certificate it is, and which round.
- **Overtime only adds. When the saved rounds are put together, none is lost, and no name, date or earlier round changes. A round goes on the end of its own certificate if that has fewer than five, and otherwise gets its own line** (`overtime.stet`). **A certificate whose first round counts keeps a verdict** (`certificates.stet`). It keeps its place in the personnel file, no round is counted twice, and rounds come in the order that they were worked.
- Rounds from two tabs are both added, and a certificate that's open in another tab follows them. If the certificate is shredded or has five rounds by the last answer, the round becomes a new inspection, and the page says why.
- If two tabs each add a fifth before hearing of the other's, as they can with a full store, the later gets a line of its own, with no message. So does a saved round whose certificate turns out to be gone or unreadable.
- A void round uses up one of the five. It's in the ledger and "filed correctly", but in no timing figure or plot.
- With overtime, the certificate, the printout, the copied result and the personnel file say how many rounds count. The rank, the plots and the rule-by-rule table follow the combined figures. A table gives each round's own, or why it's void, and a chart shows the combined reading delay and its margin after each counted round.
- The ledger lists every answer with its round, and marks and counts the lapses, even in a void round.

See overtime.tests, rules/overtime.tests and views/report.tests.

### Names

- Each certificate has its own name, of up to 32 characters, which is saved with it. It's the one that was typed on it last, in whichever tab, and typing on one certificate changes that one alone. **Naming a certificate changes neither its answers nor its date** (`saved_rounds.stet`). A notice has no name.
- A new inspection's certificate starts with the name that the newest earlier one has at that moment, or blank if there's none. The newest is the one at the top of the personnel file, which goes by date.
- Overtime that gets a line of its own, for whatever reason, has the name that its certificate had when the round ended. That name is saved with the round until the file is shredded. If the certificate was already shredded or unreadable, the round is named like any new inspection.
- A certificate that was saved when a browser had just one name keeps that name until it's typed on.
- The personnel file shows the name on each certificate's line. **Every name that has two or more certificates gets an average, which is made from all the certificates in that name and no others** (`careers.stet`). There's one for each name, headed by that name as its newest certificate spells it. Each certificate weighs as many as its counted rounds, for the margins too.
- Names that differ only in capitals, or in spaces at their ends, are the same. A name can't say whether its I is the capital of i or of ı. I goes with i, so "Yılmaz" and "YILMAZ" are different names. Blank names count together, as "Unnamed", apart from anyone who types that word.

See names.tests and old_name.tests, and overtime.tests for overtime's names.

### Saving and shredding

- A round is saved in your browser at its last answer. Refiling is saved with the round, so refiling that last sign amends the saved round and adds none, unless another tab has shredded it by then.
- An unfinished round doesn't outlast a reload, and nothing else is lost with it. The browser is told to ask before you reload or leave just when answers would be lost, though a phone may not ask.
- Each round is saved by itself, so no tab overwrites another's round, name or refiling, even with a late save. **A change that's only to a round's name leaves its answers alone, and one that's only to its answers leaves its name. When two changes are put together, the later name wins** (`amendments.stet`). Tabs hear of each other's changes in order.
- A saved inspection that can't be read is left out of the personnel file, which says so, and is kept until you shred the file. The file also says if the browser won't open it.
- **Shredding starts only after a yes** (`app.stet`). The question is whether to shred the file, and nothing else erases an inspection.
- Shredding erases every name and every inspection, including any name, finished round or refiling that an open tab has yet to save, even a frozen one. A certificate that's still open in another tab loses its name too. It can be signed and printed there, but isn't saved again.

See archive.tests, shredder.tests and unsaved.tests, and office.tests for reloads. old_format.tests opens the oldest saved format, and test/names.mjs searches the browser's stores for a shredded name.

### When a save fails

- If the browser's store is full, or it blocks the site's data, you still get your certificate. What wasn't saved is saved along with that tab's next round or name, if there's room by then and the page is still open. A name is only saved in this way if none has been typed on that certificate since.
- Every round, name or sound setting that can't be saved brings a warning, even if an earlier one was dismissed. One shows at a time, and none during a shift.
- The warning stays until it's dismissed, that tab has saved what failed, or the file is shredded. A tab keeps its warning even if another tab has since replaced or saved the name that failed.

See warning.tests and unsaved.tests. test/unsaved.mjs tries a frozen tab, and a browser that blocks the site's data.

### What fits

- At the browser's standard font size, the desk, its trays' labels and the card before the first sign fit windows down to 320 by 480 and 568 by 270. No message covers or moves the desk during a shift. Between shifts, the warning leaves the card's buttons free.
- A report of five rounds fits 320 pixels, with its date on one line. So do overtime's card, with any name, and a full-width progress strip.
- All of a name can be read on the certificate and in the personnel file, down to 320 pixels wide, and on the printout. A printout has the certificate alone.

See layout.tests, warning.tests, views/certificate.tests and test/names.mjs.

## The code

In site/src, rules/ has the plain functions and their claims, and views/ has what's drawn. rules/overtime.stet puts each `SavedRound` into a `Certificate`. office.stet runs the desk, archive.stet lists the personnel file, and cabinet.stet saves its rounds. Tabs tell each other of changes through grapevine.stet, which works with a full store. shredder.stet erases everything, and only old_name.stet reads the browser's old single name.

The page tests share the helpers in player.tests, clerk.tests and ruler.tests. The spec functions, rules/auditor.tests and the player's own reading of a sign check the code by saying it another way, so keep them apart from it.

The page uses Stet's look, icons, data_table, dialog, toasts and shortcuts. From shortcuts it leaves the palette, the help sheet and the key caps, since the keys are painted on the trays. The warning that a save failed isn't a toast, since the page can only take back a toast that has a second button. The card between shifts isn't a dialog, because the rule and the trays should stay in view around it. In a very short window it may overlap them.
