# Notes

## Open questions
There are none.

## Rules that always hold
### Who may see and do what
| Who | Sees | Does |
|-|-|-|
| A visitor | The sign-in form | Joins, as a buyer |
| A buyer | Their own complaints and decisions, what they're owed and were paid, and what they had been told, once the clerks have checked it | Complains, writes to the desk, adds files, and withdraws an open complaint |
| A clerk | Every lot and complaint, but no private note | Enters catalog wording, notices, bids and prices, writes to buyers, and sends a complaint to a manager or takes it back. Records returns and payments. Invites buyers, disables one who has no open complaint, and enables any |
| A manager | That, and the private notes | What a clerk does. Upholds, rejects and reopens complaints, chooses remedies, strikes out returns and payments, writes private notes, and can disable a clerk or any buyer |
| An admin | What a manager sees | What a manager does, and gives out roles |

1. Nobody does what the table doesn't give them. Staff can't make a complaint, and only its buyer withdraws one.
2. A buyer who is hired never works on their own complaints or lots. Their lots are those that their complaints, open or closed, are matched to or name by day and number, and whoever has one of a pair (rule 10) has both.
   - In their own complaint they're only a buyer.
   - In another's that's matched to or names one of their lots, they read what a clerk reads, and change nothing. Nor can they match a complaint to such a lot.
   - They read any timeline, but can't change their lots'. While an open complaint of theirs is unmatched, they can't change any.
3. A buyer never sees another buyer's complaint, messages or files, not even as a line or in a total on their own.
4. A private note is never edited or removed, and only a manager who may work on its complaint reads it.
5. News by mail holds only fixed words and a link.

### Lots and their timelines
6. A notice counts only if it came before the bid, through the channel that the buyer used, and hasn't been struck out. One in the same second doesn't count. The channels are the room, online, the telephone and written (absentee) bids, and each stands alone: what's said in the room counts for no other bidder, unless it's entered for their channel too.
7. For each detail, the latest notice that counts replaces the whole wording. If there's none, the catalog's stands. No two notices that stand tie, so a second one that corrects the same detail, through the same channel, in the same second, is refused.
8. A complaint has one bid, which is the winning one. A written bid is timed by when it was left. No notice or bid is dated in the future.
9. Buyers can't alter a timeline, and nothing vanishes from one. A mistaken notice is struck out with a reason, a corrected catalog entry keeps its earlier wording, and the history keeps each bid that was entered, with its source.
10. A lot is put on file once for each sale, day and number, whatever their capitals, their spaces and the number's leading zeros, and all the complaints about it share its timeline. Where an earlier release saved a pair such as "14" and "014", the two are one lot for money, with separate timelines. A correction of the sale, the day or the number that would part them is refused. A pair that an earlier release parted stays two lots.

### Complaints and decisions
11. Nobody complains in someone else's name, and what a buyer wrote is never changed or removed.
12. A complaint's lot, bid and price change only while the clerks have it. Only a matched complaint has a bid or a price, and matching another lot, or sending it on as untraced, clears both.
13. A decision is only for a complaint that the clerks have sent on, and closes it. It keeps the wording that the timeline gave at that moment, and the price, the remedy and the award, all as the manager's screen showed them. It's never changed or removed, so a complaint that's reopened and decided again has both on file.
14. No decision is saved past a change that its manager may have missed.
    - It's stopped once if the timeline has changed since they opened the complaint, or the buyer has added a message or a file. A refund is also stopped if what's available has changed, while any other decision is saved if it still fits. The staff's messages and private notes stop nothing, and a buyer's message or file stops no other step.
    - One stop tells of all that has changed, even if it was changed back while their screen showed it. The screen shows what's new, and keeps what was typed.
    - A decision is begun once anything is ticked or typed. It's then stopped however its manager gets back to it in that browser, until they save a decision, send the complaint back or sign out. A second tab is stopped for itself.
15. An answer is due in 14 calendar days, from the complaint or its reopening, and the deadline moves at no other time. After it the complaint is marked overdue, and nothing is decided automatically.
16. Every change to a complaint is in its history, which says what changed. Whatever is added to a timeline or a complaint is signed by whoever added it, with the time. Neither is ever rewritten, and nobody who has joined is renamed by someone else, so a decision keeps its signature.

### Money
17. An amount is exact, and from 0,01 to 100 000 000,00 zł.
18. A manager who upholds chooses one remedy. A refund awards all that's available, and the lot comes back. A reduction awards less than that. Both need a price. No money awards nothing, and nor does a rejection.
19. A complaint holds the greater of its standing award and its payments. What's available is its own price, less what the same buyer's other complaints matched to that lot hold, whatever their prices are. If that leaves nothing, or another buyer's complaint matched to it holds anything, money is refused. So no decision commits the house to more for a lot than that price, across all its complaints.
20. What's owed is the standing award less the complaint's payments, and no payment is recorded that isn't owed. A refund takes none until the lot's return is recorded, which is done once, while a refund stands. Each is dated from the complaint's day to today.
21. No award, payment or return is ever rewritten or lost. A payment or a return is struck out with a reason, and then counts for nothing. A return can't be struck while a payment entered after it stands.
22. Reopening ends the standing award. Payments and the return stay, and count toward the next decision. While any stands, the complaint can't be matched to another lot.

### The card of a lot's other complaints
23. A matched complaint's card lists the others that are matched to the same lot, as money counts that, open or closed. Each line's sums are those on that complaint's own screen, and the totals are exactly the lines plus the complaint on the screen, each counted once.
24. A buyer's card has only their own complaints, and tells of no match that they haven't been shown. So one of theirs that's with the clerks or withdrawn has no card and no line for them, unless a payment or a return stands on it. That goes for a hired buyer's own on any screen. The staff print the buyer's card, with the buyer's totals.

### Saved data
25. Everything that an earlier release saved still opens, and every decision keeps its wording and its signature. One from before there were remedies awards nothing, and a payment's reference is kept whole, however long.

## Other rules that a user would notice
### Everywhere
- The app is in English, though what people type can be in any language.
- Times are Warsaw's, to the second. One in the hour that's skipped in March is refused, and one in the hour that's repeated in October has to say which it was.
- An amount is typed with an optional comma or point, two decimals at most and any spaces, and is shown as "12 400,50 zł".
- Whoever prints a complaint gets only what its buyer could see then. So unless a manager has it, the printout and the tab's title name the lot as the buyer did. The staff's other screens, such as a lot's, print as they're shown, and no form in a dialog is printed.

### For a buyer
- Buyers enter their own complaints, and only about a sale that has been held. If one comes by letter, a clerk can invite its buyer.
- A buyer has at most 20 open complaints, and 100 lines of their own in each one's history. They can't make another while 40 that they made in the last 30 days are open or withdrawn.
- A buyer sees the timeline and the price while a manager has their complaint, and afterward as each decision kept them. That includes the notices for other channels, and every source. They don't see struck notices, the clerks' matching and entering, or why it was sent back.
- Either side can write or attach a file at any stage. A complaint stays in To do while the buyer's word is the last, even if it's closed. A return, a payment or a strike doesn't answer them.
- A file is a picture or a PDF of up to 10 MB, kept as it was sent. Each account has room for 1,000 files or 500 MB.
- A buyer is mailed a link when the desk writes, attaches a file, decides or reopens, or records or strikes out a return or a payment. One who's disabled is mailed no news, and each of their complaints tells the staff to send the answer another way.

### For a clerk
- When a lot is added, or its day or number is corrected, the clerk is shown its namesakes, and goes on by ticking that theirs is different from each. A namesake is another lot, of any sale, whose day is within seven days and whose number has the same digits, leading zeros aside, or is the same number if it has none. Changing only a number's capitals, spaces or leading zeros needs no tick. This only warns, and doesn't make the lots one for money or for a hired buyer.
- "Choose the lot" lists at most 50 of the lots that match, and says so if there are more. Those whose number was typed come first, leading zeros aside, and then the newest on file.
- A lot has at most 50 notices that aren't struck out.
- A complaint can be sent on without a price. Like a bid, one that's been entered can be changed, but not left blank.
- If the clerks can't trace a purchase, they send it on without a bid. A manager can reject that complaint, but can't uphold it.
- Staff are warned of the following. Days are Warsaw's, nothing is refused, and a buyer sees no warning.
  - A notice within a minute of the bid on its channel, and a channel that differs from the buyer's account.
  - Any bid that's dated after the sale's day, and a room or telephone bid that isn't on that day.
  - An online or written bid that's dated over 90 days before the sale, and a notice that counts and is dated that early, even if a later one replaces it.

### Deciding and settling
- Only a manager who can decide a complaint is shown what's available, with the price of each other complaint that holds money for its lot.
- The card of other complaints has the oldest first. Each line links to its complaint, and gives its day, buyer, disputed details, status, standing award and what's been paid. There's no card if there's nothing to list, and none on a letter.
- If the timeline later gives other wording than a decision kept, the staff are shown the difference. The buyer isn't, unless a manager reopens it.
- Money is due 14 days after the decision's day, or for a refund after the return's day if that's later, and is then marked overdue. A refund that awaits its lot has no due day.
- To settle lists the complaints with money owed, earliest due first, and those that await their lot last. The desk's total includes those. A refund that earlier payments already cover isn't listed, though its own screen awaits the lot, and takes the return.
- A new payment's reference has at most 300 characters.
- A buyer reads each return, payment and strike, with its reference or reason. One can be struck out at any stage, even after a withdrawal, and a return that's struck out can be recorded again.
- A closed complaint that has paid more than it awards shows the excess as overpaid, to its buyer too. Recovering that is outside the app.
