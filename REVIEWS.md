# Reviews

## 2027-01-08, at af02047

I played the built page in Chromium, mostly with the waits shortened and each press given a set time. I found three bugs. The first two need a full store and two tabs.

### Bugs, worst first

To fill the store, I set its quota to 1 byte with DevTools' `Storage.overrideQuotaForOrigin`, and waited 35 s. To make room, I lifted the quota.

**1. A shredded certificate and its name come back, if another tab had failed to save a change.**

- Input: in tab A, earn a certificate and sign it "Ann". Fill the store, and change the name to "Anna". A warns that it couldn't be saved. In tab B, shred the file, and then make room. In A, change the name to "Annie". Reload B.
- Right answer: the file is empty, and A's certificate lost its name at the shredding. README.md says that shredding erases every name and every inspection, and that a certificate that's open in another tab "isn't saved again".
- What it did: after the shredding, A still showed "Anna" and offered overtime. After the typing, B's file listed the shredded certificate, with its old date and figures, as "Annie". Finishing a new inspection in A, without typing, also brought it back, and both certificates were then Anna's.
- If what A failed to save was an overtime round on Ann's certificate, the open certificate does lose its name. But after A's next inspection, the file has that round and the new inspection, both under the shredded name "Ann".

**2. An old name that failed to save overwrites a newer one that another tab did save.**

- Input: in tab A, earn a certificate and sign it "Ann". Fill the store, change the name to "Anna", and make room. In tab B, open that certificate and sign it "Bo". Reload B, whose file says "Bo". In A, choose Inspect again and finish the round, without typing. Reload B.
- Right answer: the first certificate is still Bo's, the last name that was typed on it. README.md says that "no tab overwrites another's round or name".
- What it did: both certificates were Anna's. "Bo" was lost, with no message.

**3. A Turkish name in capitals counts as another person's.** This one is small.

- Input: earn two certificates, and sign them "Ayşe Yılmaz" and "Ayşe YILMAZ". "Işık" and "IŞIK" do the same.
- Right answer: one average of two certificates. README.md says that names that differ only in capitals are the same, and I is the capital of ı.
- What it did: it gave no average, and said "With two certificates in one name, the Ministry can average them".

### For the owner to decide

README.md names both of these, so they aren't bugs, but each can mislead a player.

- **Should overtime that loses its certificate keep that certificate's name?** Today it takes the newest certificate's. Ann has a certificate, and Bo has a newer one with a reading delay of +40 ms. Ann works overtime at +200 ms, on a card that says it's for Ann. If another tab has filled her fifth round first, or her first round's record is later cut short, her overtime is listed as Bo's, and Bo's average is +120 ms. No message mentions the change of name.
- **Should the page warn against working overtime until "provisional" goes?** Only README.md does, while the page makes Work overtime its main button for just that long. I put 3,000 made-up players with no reading delay through my own copy of the sums. After one round, 5% were told "unlikely to be chance". Going on until they were told so, or had five rounds, 12% were.

### What else I tried, and found right

- **The sums:** ten erratic rounds on two certificates, with mistakes, refilings (last signs too), lapses, void rounds, and times drawn from the limits of 150 and 4,000 ms. The delays matched my own sums to within 1 ms of rounding, and the margins, scores and numbers of dots matched too. Every deal had eight helpful and eight misleading signs for each rule.
- **Input:** Caps Lock, the number pad, Enter held on a tray, a long touch, refiling with a second thumb, and a double click on Leave. F and J did nothing when sent as Cyrillic letters, where the arrows remain.
- **Names:** markup, emoji, ß, Greek capitals, fast typing with a second tab open, and an input method.
- **Saving:** shredding while another tab is open, frozen or in the back-forward cache; clearing the site's data; a store that won't open; reloading with an unsaved round, which asks first; and a record cut short. A file of 300 five-round certificates loads in 1.3 s.
- **Looks:** the desk and each of its cards at 145 window sizes, down to 320 by 480 and 568 by 270; forced colors; an Arabic locale; a time zone that's a day ahead; and printing, which takes one page either way up.

I tried no other browser, real phone, screen reader or speaker.
