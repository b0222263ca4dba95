# Reviews

## 9 January 2027, of d2712da
I read the server and the page, and drove the built server by HTTP and in Chromium, on new data and on test/data/paid.tar.gz. I saw four bugs.

These went right: a stranger asking for a complaint and its files; six refunds, and six payments, sent at once; a payment whose reply is lost (in a scene); a restart after `kill -9`; October's repeated hour, entered from New York; odd amounts, years and files; references of 300 and 301 characters; a card of 1,040 lines; a phone's width; and letters printed across a page break.

### Bugs, worst first
"Lot 14" is that of "Sztuka Dawna", held on 10 December 2026, and each price is 12 400,00 zł.

#### 1. Correcting the sale's name splits "14" from "014" for good, and the lot is awarded more than its price
- **Input.** Start on test/data/paid.tar.gz, where one buyer's complaint on "014" has a reduction of 3 000,00. Reopen the other buyer's complaint on "14", enter its price and send it on. Money is rightly refused. On lot "14", choose "Fix a copying mistake", and change the sale to "Aukcja Sztuki Dawnej". Try the same on "014", and then try to change "14" back. Decide the complaint.
- **Right answer.** The two stay one lot for money, or the first correction is stopped. NOTES.md says that such a pair "keeps working" and is one lot for money (rule 31), and that no lot is awarded more than its price (rule 25).
- **What it did.** It saved the first correction with no warning, and refused both the second and the undoing, with "That lot of that sale is already on file." The complaint then had no card, and was offered 12 400,00. That refund was saved, so 15 400,00 stood awarded for the lot.

#### 2. After Back or a reload, a half-written decision is saved past a new message, notice or sum
- **Input.** A buyer's first complaint about lot 14 has a reduction of 3 000,00. A manager opens the second, chooses Uphold and "Refund 9 400,00 zł", and types reasons. Then one of these happens: (a) the buyer sends a message, (b) a colleague reopens the first complaint, or (c) a colleague enters a notice that changes the maker that was told. The manager follows the card's link to the first complaint and presses Back, or reloads. The form comes back filled in, and they press "Record the decision".
- **Right answer.** It's stopped once, as it is in all three cases if they stay on the screen. NOTES.md says that a message added "after the manager has opened the complaint stops the decision once", and that "if what's available changes after their screen showed it, a refund is stopped once".
- **What it did.** It saved the decision at the first press, with no word that anything had changed, though the new facts were on the screen. In (a), the message counted as answered, which takes the complaint out of To do. In (b), the tick came back on "Refund 12 400,00 zł", and that was awarded. In (c), the old reasons were saved with the new wording. Each also got through if it happened while the manager was on the other complaint, though all three at once were then stopped.

#### 3. A hired buyer can decide and settle a rival's complaint about their own lot, if that's on file as "14" and "014"
- **Input.** Start on test/data/paid.tar.gz, reopen its upheld complaint and strike out its payment. Hanna types her lot's number as "Lot 14", and is matched to "14". Olga types "nr 14", is matched to "014", and gets a reduction of 3 000,00 and a private note. Hanna's complaint is with a manager, and can't be given money. Make Hanna a manager, and have her open Olga's.
- **Right answer.** She can only read it, as happens if both are matched to "14". The pair is one lot for money (rule 31), and nobody prices, settles or changes another's complaint about their own lot, or reads its notes (rules 12, 20 and 29).
- **What it did.** The card on Olga's complaint listed Hanna's as about the same lot. Yet Hanna read the note, recorded a payment and struck it out, reopened the complaint, changed its price and rejected it. That made 12 400,00 available for her own.

#### 4. A printout loses the card's totals when a page ends between its lines
- **Input.** A buyer has three complaints about lot 14. The first has a reduction of 3 000,00 and six payments of 100,00, each with a short reference. The second has a refund of 9 400,00, and the third is rejected. The buyer prints the first from Chromium 156, on A4 with the default margins. I used `Page.printToPDF`, and looked at the pages.
- **Right answer.** The two lines are followed by "Total awarded 12 400,00 zł" and "Total paid 600,00 zł", as on the screen. TICKET.md says that two totals follow, and that the card is printed with the rest.
- **What it did.** Page 1 ends after the first line. Page 2 has the second line, then "The totals include this complaint.", and no totals. They do print with five payments or seven. A card of 35 lines, with no payments above it, lost them too.

### For the owner to decide
I tried each of these. They're gaps that README.md or NOTES.md names, or that follow from their rules.

1. **Should an overpayment still show once a later refund has deducted it?** A complaint is paid 1 000,00, reopened and rejected. The buyer's second then gets a refund of 11 400,00, but the first still says "Overpaid 1 000,00 zł". If the house recovers that, it has taken it twice.
2. **Should a lot's number be taken from the buyer's typing?** For a complaint that names "nr 14", no lot is suggested, and "It isn't on file" starts from "nr 14". That's saved with no warning, though lot 14 is on file. The new lot lacks lot 14's notices, and offered 12 400,00 after lot 14 had been awarded a full refund.
3. **Should a lot that holds money be renumbered without a warning?** A lot whose refund had been paid was corrected from 16 to 61, and nothing was flagged. Lot 16 could then be added again, with its whole price available.
4. **Should a price that differs from another complaint's be stopped (rule 30)?** After a paid refund of 12 400,00, a second complaint priced at 124 000,00 got a refund of 111 600,00. The manager is shown the other price, but isn't told that they differ.
5. **Should one transfer be recorded twice?** Two clerks each had the form open, and saved 1 500,00 with the same day and reference. Neither was stopped, and the buyer was shown all 3 000,00 as paid.
6. **Should a notice that's dated after the sale be warned of?** One that was dated 8 January 2027 in place of 10 December 2026 didn't count. The timeline marks it as too late, but there's no warning, as there is for a bid.
7. **Are the hired buyer's gaps still accepted?** As a manager, one refunded her own complaint from a second account. One who had named lot 41 for 14, and wasn't yet matched, reopened another buyer's refund on lot 14. One who was matched rejected an unmatched complaint that named "nr 14" as untraced, and disabled its buyer.
8. **Should a clerk be able to undo a manager's disabling?** One enabled that buyer again.
9. **Is open joining still accepted?** One new account took 77 MB of the server's memory in six seconds, which agrees with README.md.

## 9 January 2027, a second review, of 3393212
I looked where the review above didn't: accounts and sessions, mail, searching, the clerks' forms, a busy desk and damaged data. I drove the built server by HTTP and in Chromium, and used scenes to let weeks pass. I saw three more bugs. They and the questions are numbered on from those above, which I didn't try again.

These went right:
- **Accounts.** Joining after being invited, a clerk inviting a manager's address, two admins disabling each other at once, a manager demoted with private notes on the screen, and another person signing in on a browser that held unsent typing.
- **Mail,** through an SMTP relay. A refused address and a full mailbox held up nobody else's, and a mail outlasted an outage with a restart in it.
- **Forms.** A colleague changing the lot, the price or the catalog entry under an open form, repeating a notice, and typing on during a slow send.
- **Files and text.** 10 MB and a byte more, 30 photographs at once while leaving the screen, Polish file names, markup and control characters in the wording, and printing long wording in dark mode.
- **Time.** A notice in the bid's own second, one struck out after the decision, and an answer falling overdue on a screen that was left open.
- **Data.** 4,000 complaints, where a new one reached the desk in 0.3 s. A second server on the same folder, and a journal that was cut short or had a bit changed, were refused with the reason.

I couldn't try a backup, since `stet deploy` needs a tool that wasn't installed.

### Bugs, worst first

#### 5. After signing in again, or saving a note during an outage, a decision is saved past a new sum or notice
This does the harm of bug 2, but with no Back and no reload. The manager never leaves the screen.
- **Input.** A buyer's first complaint about lot 14 has a reduction of 3 000,00, and each price is 12 400,00. A manager opens the second, chooses Uphold and "Refund 9 400,00 zł", and types reasons. Then one of these happens:
  - (a) Their session ends, as each does 30 days after its sign-in. A colleague reopens the first complaint, or enters a notice that changes the maker that was told. The manager signs in again, in the dialog that covers the screen.
  - (b) Their connection drops for some ten seconds, and a colleague makes either change. The manager presses "Add the note" on a private note, which is saved when the connection is back.

  They then press "Record the decision".
- **Right answer.** It's stopped once, as it is if the session lasts, or if the connection drops and they add no note. NOTES.md says that "if what's available changes after their screen showed it, a refund is stopped once". README.md names only Back and a reload as ways round the warning.
- **What it did.** In all four cases it saved the decision at the first press, with no word that anything had changed. After the reopening, the ticked choice had become "Refund 12 400,00 zł", and that was awarded. After the notice, the old reasons were saved with the new maker. In (a), a buyer's new message did stop it. For (a) in Chromium, I ended the session by disabling and enabling the manager. A session that ran out by itself, in a scene, gave the same 12 400,00.

#### 6. Searching for a lot by its number can leave that lot out, with no word that the list is cut short
- **Input.** Add lot 26 of "Sztuka Dawna", held on 10 December 2026, and then lots 101 to 150 of "Grafika", held on 17 December 2026. A buyer complains of lot 26, but gives the day as 11 December, so no lot is suggested. A clerk presses "Choose the lot", and types "26" or "Lot 26".
- **Right answer.** Lot 26 is offered, since the field says "Search by title, number or sale". At the least, the clerk is told that there are more.
- **What it did.** It offered lots 150 down to 101, and not lot 26. Below the list is "It isn't on file", which then saved a second lot 26 with no warning, so the complaint had none of the real one's notices. With 4,000 lots on file, "14" and "Lot 14 Sztuka Dawna" didn't offer lot 14 either.

#### 7. The desk's search finds nothing for "Lot 26"
- **Input.** The desk has a complaint whose row reads "Lot 26: Patrol". A clerk searches the tray for "Lot 26", or for "Lot 26: Patrol".
- **Right answer.** That row. These are its own words, and how each screen and letter names a lot.
- **What it did.** It showed no rows, as if nobody had complained of that lot. "26" alone finds it.

### For the owner to decide
I tried each of these. They follow from the rules in NOTES.md. Each price is 12 400,00.

10. **Should a wrong day make a second lot without a warning?** After lot 14 of "Sztuka Dawna" had been awarded a full refund, it was added again with the same sale, number and title, a day later. The same buyer's complaint on that one was offered another 12 400,00, with no warning. "It isn't on file" starts from the buyer's day, so their slip is enough.
11. **How is a real payment put back once it's struck out?** A complaint was paid 2 000,00, reopened and rejected. A manager struck the payment out to correct its reference, and it then couldn't be recorded again. "Overpaid 2 000,00 zł" was gone, and the lot's whole price was available.
12. **Should the desk show that the house still has a buyer's lot?** A refund's lot came back, and the complaint was reopened and rejected before anything was paid. The buyer has neither the lot nor the money. Their screen says "Nothing is owed" above the return's line, and the desk flags nothing.
13. **Should a lot's return count for its other complaints?** A reduction of 3 000,00 was unpaid, and a second complaint's refund of 9 400,00 was paid for the lot's return. The first was reopened and given a refund of 3 000,00. That awaited a lot that was already back, so it had no due day and refused payment. When it was rejected instead, the house had the lot back for 9 400,00, and nothing was flagged.
14. **Should a clerk be able to take a wrong match off?** It can only be changed to another lot. A complaint that named lot 999 was matched to lot 99 by mistake, and sent on as untraced. Its buyer's screen was then headed with lot 99, above "The clerks found no record of this purchase".
15. **Should the staff be told when a buyer's mail is refused?** When the relay answered "no such user", the server gave up, and said so only in its log. The complaint tells them to answer another way only if the buyer is disabled.
