# Reviews

Of the bugs below, only number 3 is still open. README.md has the owner's answers to the three questions.

## 2027-01-08, at af02047

I played the built page in Chromium, mostly with the waits shortened and each press given a set time. I found three bugs. The first two need a full store and two tabs.

### Bugs, worst first

To fill the store, I set its quota to 1 byte with DevTools' `Storage.overrideQuotaForOrigin`, and waited 35 s. To make room, I lifted the quota.

**1. A shredded certificate and its name come back, if another tab had failed to save a change.**

- Input: in tab A, earn a certificate and sign it "Ann". Fill the store, and change the name to "Anna". A warns that it couldn't be saved. In tab B, shred the file, and then make room. In A, change the name to "Annie". Reload B.
- Right answer: the file is empty, and A's certificate lost its name at the shredding. README.md says that shredding erases every name and every inspection, and that a certificate that's open in another tab "isn't saved again".
- What it did: after the shredding, A still showed "Anna" and offered overtime. After the typing, B's file listed the shredded certificate, with its old date and figures, as "Annie". Finishing a new inspection in A, without typing, also brought it back, and both certificates were then Anna's.
- If what A failed to save was an overtime round on Ann's certificate, the open certificate does lose its name. But after A's next inspection, the file has that round and the new inspection, both under the shredded name "Ann".

**2. An old name that failed to save overwrites a newer one that another tab did save.**

- Input: in tab A, earn a certificate and sign it "Ann". Fill the store, change the name to "Anna", and make room. In tab B, open that certificate and sign it "Bo". Reload B, whose file says "Bo". In A, choose Inspect again and finish the round, without typing. Reload B.
- Right answer: the first certificate is still Bo's, the last name that was typed on it. README.md says that "no tab overwrites another's round or name".
- What it did: both certificates were Anna's. "Bo" was lost, with no message.

**3. A Turkish name in capitals counts as another person's.** This one is small.

- Input: earn two certificates, and sign them "Ayşe Yılmaz" and "Ayşe YILMAZ". "Işık" and "IŞIK" do the same.
- Right answer: one average of two certificates. README.md says that names that differ only in capitals are the same, and I is the capital of ı.
- What it did: it gave no average, and said "With two certificates in one name, the Ministry can average them".

### For the owner to decide

README.md names both of these, so they aren't bugs, but each can mislead a player.

- **Should overtime that loses its certificate keep that certificate's name?** Today it takes the newest certificate's. Ann has a certificate, and Bo has a newer one with a reading delay of +40 ms. Ann works overtime at +200 ms, on a card that says it's for Ann. If another tab has filled her fifth round first, or her first round's record is later cut short, her overtime is listed as Bo's, and Bo's average is +120 ms. No message mentions the change of name.
- **Should the page warn against working overtime until "provisional" goes?** Only README.md does, while the page makes Work overtime its main button for just that long. I put 3,000 made-up players with no reading delay through my own copy of the sums. After one round, 5% were told "unlikely to be chance". Going on until they were told so, or had five rounds, 12% were.

### What else I tried, and found right

- **The sums:** ten erratic rounds on two certificates, with mistakes, refilings (last signs too), lapses, void rounds, and times drawn from the limits of 150 and 4,000 ms. The delays matched my own sums to within 1 ms of rounding, and the margins, scores and numbers of dots matched too. Every deal had eight helpful and eight misleading signs for each rule.
- **Input:** Caps Lock, the number pad, Enter held on a tray, a long touch, refiling with a second thumb, and a double click on Leave. F and J did nothing when sent as Cyrillic letters, where the arrows remain.
- **Names:** markup, emoji, ß, Greek capitals, fast typing with a second tab open, and an input method.
- **Saving:** shredding while another tab is open, frozen or in the back-forward cache; clearing the site's data; a store that won't open; reloading with an unsaved round, which asks first; and a record cut short. A file of 300 five-round certificates loads in 1.3 s.
- **Looks:** the desk and each of its cards at 145 window sizes, down to 320 by 480 and 568 by 270; forced colors; an Arabic locale; a time zone that's a day ahead; and printing, which takes one page either way up.

I tried no other browser, real phone, screen reader or speaker.

## 2027-01-08, second review, at 7e2d4e2

The code hasn't changed since the review above, so its bugs stand, and I looked elsewhere. I played the built page in Chromium, and filled the store in the same way. I found two more bugs. Both need a store that won't save, but just one tab.

### Bugs, worst first

**4. Once the warning that a save failed is dismissed, later certificates go unsaved with no warning.**

- Input: earn a certificate, and fill the store. Earn a second, and press Dismiss on "Your changes couldn't be saved on this device". Earn a third, sign it "Bo", and work a round of overtime on it. Go back to the lobby, and reload.
- Right answer: the third certificate comes with a warning, and so does its overtime. README.md says that with a full store "you still get your certificate, with a warning that it wasn't saved". Bo may be the next person at the laptop, who never saw the first warning.
- What it did: it gave no warning for the certificate, the name or the overtime. The personnel file listed Bo's two rounds just as it listed the saved certificate. The only hint was the browser's own question at the reload, which an unfinished round brings too. After the reload, the file had the first certificate alone.
- It's the same if the dismissed warning was only about a typed name, or if the browser blocks the site's data. The warning came back only after a reload, or after a save had worked and another had failed. At 568 by 270, the warning covers Ready however the page is scrolled, so a player with no keyboard has to dismiss it.

**5. While that warning is waiting, the desk opens scrolled, with Pause and even the rule off the screen.**

- Input: at 740 by 320, as on a phone that's held sideways, fill the store and earn a certificate. Leave the warning up, scroll down to Inspect again, tap it, and tap Ready.
- Right answer: all of the desk shows, as it does after the same steps with room in the store. SPEC.md has each sign judged by "the rule on display", and README.md says that the desk fits windows down to 568 by 270.
- What it did: the signs were timed with the page scrolled down by 96 pixels, and a blank band under the trays. Only the bottom 12 of the board's 32 pixels showed, so the rule's name couldn't be read. The trays' labels still could. Pause, Mute and the tally were off the screen. The next shift was the same, and dismissing the warning put it right.
- The board was also cut at 667 by 331 and 844 by 390. At 360 by 640 and 1366 by 650 it showed, but Pause, Mute and the tally didn't.

### For the owner to decide

- **Should the trays' labels fit with the browser's larger fonts?** With its default font at 24 pixels, "Hangs right" runs over its label's edge in a window of 360 by 640, and fits at 480 by 640. With 20 pixels, it runs over at 320 by 480. README.md doesn't say what font size its promise is for.

### What else I tried, and found right

- **Upgrades:** certificates that were earned in real builds of 971865e and 712deab, with overtime from 44b5215, keep their names, and their reports are word for word those of 44b5215. A tab that still runs 44b5215 can't save over a refiled round. A tab that's open across a redeploy of the same code still saves and shreds.
- **The deal's fairness:** made-up players with no delays, who speed up, tire, favor a hand, or are quicker when a tray or a look repeats. Over 1,000 real deals each, neither delay was off by more than 4 ms on average.
- **Interruptions:** staying at the reload question, leaving mid-shift and coming Back, going offline, and a tab that crashes just after a name is typed. Three tabs that finish overtime at the same moment lose no round, and count none twice.
- **Hosting:** plain HTTP that isn't a secure context, where saving, copying and shredding work.
- **Keys and the focus:** Space after a click on a tray, Pause or Mute; Space or Enter held on Ready; Space held on Leave; and a shredding question that's open while another tab shreds and then saves.
- **Names:** typing in the middle of one, undo, a pasted line break, and both ways of typing an accent. Wide, Korean and Arabic names all show at 320 pixels.
- **Long files:** the personnel file's second page, and the ledger sorted by time over three rounds. With 400 saved rounds and the processor slowed four to six times, a key in a name takes 70 ms, and the last sign can still be refiled.
- **Looks:** the report and its printout in dark mode, with a message showing, and a phone that's turned during a sign.

I too tried no other browser, real phone, screen reader or speaker.
