# Do Not Read This Sign

You're an inspector at the Ministry of Signs. File each sign left or right by its **ink**, its **position** or its **arrow**, whichever the supervisor's board says, while its word insists otherwise. After 75 signs, or about two minutes, a certificate separates the delay that reading cost you from the delay that switching rules did.

Press **←** or **F** for the left tray, and **→** or **J** for the right, or tap the trays. Red ink goes left, and blue goes right. If you hit the wrong tray, the other one refiles the sign. **Esc** pauses, and **Space** goes on. There's a short training. An inspection is kept in your browser from its last answer. An unfinished one doesn't outlast a reload, so the browser is told to ask before you reload or leave, though a phone may not.

If the browser's store is full, or it blocks the site's data, you still get your certificate. Every round or name that can't be saved brings a warning, even if an earlier one was dismissed. One shows at a time, and none during a shift. What wasn't saved is saved along with that tab's next round or name, if there's room by then and the page is still open. The warning stays until it's dismissed, that tab has saved what failed, or the file is shredded. A tab keeps its warning even if another tab has since replaced or saved the name that failed. A sound setting that can't be saved brings the same warning.

A saved inspection that can't be read is left out of the personnel file, which says so, and is kept until you shred the file. The file also says if the browser won't open it.

The desk and its trays' labels are promised to fit at the browser's standard font size, in windows down to 320 by 480 and 568 by 270.

The page is HTML and SVG, written in Stet. Stet's pages are experimental, and this one has only been tried in Chromium. These commands need Node 22.15 or later, and some tests need Chromium.

    stet run --watch      # serves the page
    stet prove            # proves its claims
    stet test --scripts   # runs its tests, and the scripts in test/
    stet release          # writes the site to site/dist

## Refiling

- While a sign's "Misfiled" stamp is up, choosing the other tray **refiles** it, by key, click or tap. That goes for any sign in training, an inspection or overtime, including a round's last. The card before the first sign says so.
- The stamp changes to "Refiled", the sign goes to its tray with a right answer's tone, and the supervisor says "Better late." The session moves on 450 ms after that press, which never answers the next sign.
- The wrong tray again does nothing, and nor does a key that's held down, or any tray once a sign is filed or refiled. Once the stamp is gone, by time or by a pause, the sign stays misfiled. A pause after a shift's last answer leaves the stamp up, so that sign can still be refiled.
- A refiled sign is **filed correctly**: on the progress strip, in the supervisor's "in a row", at the tea break, at the end of training and on the certificate. Its time runs from its appearance to the press that put it right.
- A refiled sign is never a **valid** answer, and its time is never averaged. So it's in no timing figure or plot, and isn't one of the 54 that a verdict needs. An inspector can file 75 of 75 correctly, and still get no verdict.
- Beside "filed correctly", a certificate or a notice says how many were refiled. The ledger marks and counts them, and says why they aren't valid. If there are none, the report doesn't mention refiling.
- Refiling is saved with the round. A round is still saved at its last answer, and refiling that sign amends the saved round, unless another tab has shredded it by then.

## Overtime

The 75 signs are one **round**, which is often too short to tell a delay from chance. **Work overtime** adds a freshly dealt round to a certificate, up to five in all.

**Decide how many rounds to work before you look at the result.** Stopping as soon as "provisional" disappears makes a fluke likelier, since every look gives chance another try.

- Any certificate with fewer than five rounds offers overtime, as its main button while the rank is provisional. A notice of no verdict offers none, and nor does a certificate that another tab has shredded.
- The card before the first sign says whose certificate it is, and which round.
- A round is saved at its last answer. The certificate keeps its name, its date, its place in the personnel file, its earlier rounds and a verdict. Leaving or reloading sooner asks first, and loses only that round.
- Rounds from two tabs are both added, and a certificate that's open in another tab follows them. If the certificate is by then shredded or has five rounds, the round becomes a new inspection, and the page says why.
- Each round is saved by itself, so no tab overwrites another's round or name. If two tabs each add a fifth before hearing of the other's, as they can with a full store, the later gets a line of its own, with no message. So does a saved round whose certificate turns out to be gone or unreadable.
- Overtime that gets a line of its own, for whatever reason, has the name that its certificate had when the round ended. That name is saved with the round until the file is shredded. If the certificate was already shredded or unreadable, the round is named like any new inspection.
- With overtime, the certificate, the printout, the copied result and the personnel file say how many rounds count. The rank, the plots and the rule-by-rule table follow the combined figures. A table gives each round's own, or why it's void, and a chart shows the combined reading delay and its margin after each counted round.
- The ledger lists every answer with its round, and marks and counts the lapses, even in a void round.

## Names

- Each certificate has its own name, of up to 32 characters, which is saved with it. Typing on one changes that one alone. All of a name can be read on a phone 320 pixels wide, and on the printout.
- A certificate has the name that was typed on it last, in whichever tab. A name that failed to save is still saved later, if none has been typed on that certificate since.
- A new inspection's certificate starts with the name that the newest earlier one has at that moment, or blank if there's none. The newest is the one at the top of the personnel file, which goes by date. A notice of no verdict has no name.
- The personnel file shows the name on each certificate's line. It gives one average for each name that has two or more certificates, headed by that name as its newest certificate spells it.
- Names that differ only in capitals, or in spaces at their ends, are the same. A name can't say whether its I is the capital of i or of ı. I goes with i, so "Yılmaz" and "YILMAZ" are different names. Blank names count together, as "Unnamed", apart from anyone who types that word.
- A certificate that was saved when a browser had just one name keeps that name until it's typed on.
- Shredding erases every name and every inspection, including any name or finished round that an open tab has yet to save. A certificate that's still open in another tab loses its name too. It can be signed and printed there, but isn't saved again.

## How it measures

A round has three shifts, each of one warm-up sign and 24 timed ones. The 72 timed signs fall into 18 groups of four: three rules, times three kinds of word (helpful, meaningless, misleading), times whether the rule has just changed. Every group has the same four mixes of ink, position and arrow, and under each rule a word goes as often to one tray as to the other.

- The rule shows for 450 ms before every sign, whether or not it has changed. An answer is timed from the frame that draws its sign to the moment that the key or the finger goes down. A press from before that frame is ignored.
- An answer is **valid** if it's right at the first press, isn't the first after a break or a pause, and takes from 150 to 4,000 ms. The answer after a mistake counts like any other, and a verdict needs 54 valid answers. The session pauses if the tab is hidden or the window loses the focus.
- A round **counts** if it would earn a verdict alone: 54 valid answers, with one in each of its 18 groups. Otherwise it's **void**. A void round uses up one of the five, and is in the ledger and "filed correctly", but in no timing figure or plot.
- A valid answer is a **lapse** if it took more than twice the median of its round's valid answers with the same rule and switch, whatever their words, itself included. An even number's median is halfway between the middle two. This is done once, and if all of a group's valid answers would be lapses, none of them is. A lapse is still valid, so it never costs a verdict, but its time is in no average, margin or plot. That goes for saved inspections too.
- People get quicker with practice, so each counted round keeps its own 18 groups.
- The **reading delay** is the average of the misleading groups, less that of the helpful ones. The **switching delay** is the same for a new rule against a repeated one. Each group has equal weight, so that uneven mistakes don't leak one delay into the other.
- Each delay has a **margin** of two standard errors. Each compared group brings its own sample variance (with n − 1), divided by its own number of times. A group with just one left uses the variance pooled over its own round's 18. Margins are worked out from the answers, for saved inspections too.
- In a name's **average**, each certificate weighs as many as its counted rounds, for the margins too.
- A delay **could be chance** when, as shown and without its sign, it's no more than its margin as shown. The certificate then says so.
- The **rank** is chosen by the reading delay alone. It's marked **provisional** exactly when that delay could be chance: on the certificate, the printout, the copied result and the personnel file.

## The rules that it keeps

The rules below are proved of the code that deals, judges and measures, provided that it finishes without a panic. **The page around that code is only tested:** what it draws, which presses and times it passes on, when it pauses, and what it saves and erases.

Signs and answers:

- **Every sign has exactly one right answer under a rule,** and only the property that the rule names decides it. Red ink goes left and blue right, and a position or an arrow goes to its own side. A word is helpful if it names the right tray, by side or by color, and misleading if it names the other (`signs.stet`).
- **Every round is dealt eight helpful and eight misleading signs for each rule,** however it's shuffled (`deck.stet`). Rounds that are balanced make a balanced certificate (`certificates.stet`). That each saved round is one whole deal, and that none of those signs opens a shift, are only tested.
- **No sign is skipped or answered twice,** and each is judged by the rule that it was dealt with. A first answer is taken exactly when the sign is showing and the press wasn't made before it appeared. The deal never changes during a round, and nor does an answer, except by refiling (`session.stet`).
- **An answer's time runs from the sign's appearance to the press,** and is never negative (`session.stet`).
- **A sign is refiled exactly when its "Misfiled" stamp is up and the right tray is chosen,** by a press that wasn't made before the mistake. It's then filed correctly, and timed from its appearance to that press. Its first press stays on record, no other answer changes, and none is added (`session.stet`).
- **A sign that a break or a pause holds up is a warm-up, and is never valid,** even if it was seen before the pause. Every other sign counts as "new rule" or "same rule" by comparison with the one just before it, even if that was misfiled (`session.stet`).

Verdicts:

- **Wrong answers are excluded from the timing,** and so are refiled signs, warm-ups and answers that are too quick or too slow. None of them is valid, and a round's result is the same as if they were struck out (`filings.stet`, `verdicts.stet`).
- **Too few valid answers produce no verdict.** A round earns one exactly when at least 54 of its answers are valid and each of the 18 groups has one. If it's refused, the reason is true. A valid answer belongs to the group of its own rule, word and switch, and to no other (`verdicts.stet`, `samples.stet`).
- **Lapses are set aside, and no other valid answer is.** That leaves no group without a time, and never makes a round void (`lapses.stet`, `verdicts.stet`).
- **When rounds are combined, no time from a wrong answer, a lapse or a void round is averaged.** There's a combined verdict exactly when some round counts, and it says truly how many do (`verdicts.stet`).
- **A rank ends in "(provisional)" exactly when its delay could be chance,** and the sentence under a delay says so in just the same cases (`findings.stet`).

Those rules say which answers are used. The sums themselves are only tested: every delay, margin, average and score. So is the step that hands a certificate's rounds, each by itself, to those rules.

Certificates:

- **Overtime only adds.** When the saved rounds are put together, none is lost, and no name, date or earlier round changes. A round goes on the end of its own certificate if that has fewer than five, and otherwise gets its own line. A certificate whose first round counts keeps a verdict (`overtime.stet`). That no round is counted twice, and that rounds come in the order that they were worked, are only tested.
- **Naming a certificate changes neither its answers nor its date** (`saved_rounds.stet`).
- **A change that's only to a round's name leaves its answers alone, and one that's only to its answers leaves its name.** When two changes are put together, the later name wins (`amendments.stet`). Which changes a tab makes, and that other tabs hear of them in order, are only tested.
- **No average mixes certificates with different names.** Each is made from all the certificates in its name, and every name that has two gets one (`careers.stet`). Which name a certificate starts with, and which spellings count as one name, are only tested.

Two rules are proved of the page itself, and rest on Stet's experimental model of a page (`app.stet`):

- **Every deal starts from a random number.** That it mixes the signs well is only tested.
- **Shredding starts only after a yes.** That the yes was to the right question, that shredding erases everything, and that nothing else erases an inspection are only tested.

One rule is checked on every deal, which would panic otherwise: the deck has a sign for each rule and switch that the supervisor calls.

The tests cover these, which aren't proved:

- Dealing and measuring always finish, without a panic.
- The 18 groups hold the same four mixes, and no word favors a tray. Each inspection has a new order, and a sign's place in it gives away neither its rule nor its tray, nor a timed sign's kind of word.
- The delays, margins and averages are right. A made-up inspector's known delays are recovered exactly, wherever the mistakes fall, and an erratic one's match a second way of doing the sums (`auditor.tests`), over one to five rounds.
- The page draws the rule and the sign that it judges by, times answers correctly, and shows the right figures, plots and tables. The page tests play whole sessions from the markup.
- A press that reaches the page late is still timed from when it was made. test/live.mjs plays the built page on a real clock, with keys, clicks and taps.
- The desk, its trays' labels and the card before the first sign fit windows down to 320 by 480 and 568 by 270, and no message covers or moves it during a shift. Between shifts, the warning that a save failed leaves the card's buttons free. A printout has the certificate alone.
- Overtime is offered when it should be, and its round ends up where it should, across reloads, two tabs, shredding and a full store.
- Overtime that gets its own line has the right name, whether its certificate is filled, unreadable or gone, before or after the round ends.
- Refiling a round's last sign amends that round and adds none, across reloads, two tabs, shredding and a full store. A round that was saved before there was refiling opens with no mention of it.
- A report of five rounds fits 320 pixels, with its date on one line. So do overtime's card, with any name, and a full-width progress strip.
- Each certificate starts with the right name and keeps its own, across reloads and two tabs, and so does one that was saved with the browser's single name.
- All of a name shows on the certificate, the printout and the personnel file, down to 320 pixels wide. test/names.mjs measures the certificate's field, and searches the browser's stores for a shredded name.
- Each answer or refiling starts the right tone, unless it's muted, and counts even if the browser refuses sound.
- A sign's color, side and arrow look as they should. test/pixels.mjs reads them from screenshots of the 12 training signs, on a desktop and on a phone in dark mode.
- The rule shows for its 450 ms, and Esc, the Pause button, hiding the tab and losing the focus each pause the session.
- Each failed save brings one warning, in any order of saves and dismissals. test/unsaved.mjs tries a browser that blocks the site's data.
- Shredding erases a name, a round or a refiling that any tab has yet to save, even a frozen one. A late save never undoes another tab's newer name, or its refiling.
- What's saved and shredded, including with a full store, a store that won't open, an inspection or a name that can't be read, or two tabs. A reload asks first just when answers would be lost.

Nobody has listened to the sounds, or tried a screen reader.

## The code

In site/src, rules/ has the plain functions and their claims, and views/ has what's drawn. office.stet holds the session and its clock, archive.stet lists the personnel file, and cabinet.stet holds what's saved. Tabs tell each other of names, refilings and shredding through grapevine.stet, which works with a full store. rules/overtime.stet puts the saved rounds together into certificates.

It uses Stet's look, icons, data_table, dialog, toasts and shortcuts. From shortcuts it leaves the palette, the help sheet and the key caps, since the keys are painted on the trays. The warning that a save failed isn't a toast, since the page can only take back a toast that has a second button. The card between shifts isn't a dialog, because the rule and the trays should stay in view around it. In a very short window it may overlap them.
