# Notes

## Open questions
Each says what the app does until the owner decides otherwise.

- **Should a pair that was parted before this release be put back together?** No. If the sale of "14" or "014" has already been changed, they're two lots for money, and changing it back is refused as a second lot in one place.
- **Is a number without digits compared over seven days, or only on its own day?** Over seven, like any other, since a warning too many costs only a tick.

## Rules that always hold
### Who may see and do what
| Who | Sees | Does |
|-|-|-|
| A visitor | The sign-in form | Joins, as a buyer |
| A buyer | Their own complaints and decisions, what they're owed and were paid, and what they had been told, once the clerks have checked it | Complains, writes to the desk, adds files, and withdraws an open complaint |
| A clerk | Every lot and complaint, but no private note | Enters catalog wording, notices, bids and prices, writes to buyers, and sends a complaint to a manager or takes it back. Records returns and payments. Invites buyers, disables one who has no open complaint, and enables any |
| A manager | That, and the private notes | What a clerk does. Upholds, rejects and reopens complaints, chooses remedies, strikes out returns and payments, writes private notes, and can disable a clerk or any buyer |
| An admin | What a manager sees | What a manager does, and gives out roles |

### What the bidder was told
1. A notice counts only if it came before the bid, through the channel that the buyer used. One in the same second doesn't count. The channels are the room, online, the telephone and written (absentee) bids, and each stands alone: what's said in the room counts for no other bidder, unless it's entered for their channel too.
2. For each detail, the latest such notice wins. If there's none, the catalog's wording stands.
3. A notice that has been struck out counts for nobody.
4. A complaint has one bid, which is the winning one. A written bid is timed by when it was left.

### The timeline
5. Buyers can't alter the timeline: not the catalog's wording, not a notice, and not the bid.
6. Nothing vanishes from a timeline. A mistaken notice is struck out with a reason, a corrected catalog entry keeps its earlier wording, and the history keeps each bid that was entered, with its source.
7. No notice or bid is dated in the future, and no two notices that stand tie for the latest. A second one that corrects the same detail, through the same channel, in the same second, is refused.

### Complaints and decisions
8. Nobody complains in someone else's name, and what a buyer wrote is never changed or removed.
9. Only its buyer withdraws a complaint.
10. Only a manager decides or reopens a complaint. A decision is only for one that the clerks have sent on, and closes it. If the complaint is reopened and decided again, both decisions stay on file.
11. Nobody works on their own complaint. A former buyer may be hired, and may then read any timeline. They're still only a buyer in their own complaint, and can't change the timeline of the lot that it's matched to, or of any lot with the day and number that they named. Until their open complaint is matched to a lot, they can't change any.
12. Nobody changes another's complaint about their own lot, or reads its private notes. Someone's lots are those that their own complaints, open or closed, are matched to or name by day and number. In another's complaint that's matched to or names such a lot, they read what a clerk reads, and change nothing. Nor can they match a complaint to it. Here and in every other rule about a hired buyer, whoever has one of a pair such as "14" and "014" has both.
13. A decision is based on the timeline as it stood when the manager decided, and as their screen showed it. None is saved past a buyer's message or file that the screen hadn't shown. No begun decision is saved past a buyer's message or file, a changed timeline or a changed refund without one stop, however the manager gets back to it.
14. A decision keeps the wording that it was based on. It's never changed or removed, whatever happens to the timeline later.
15. Every change to a complaint is in its history, which says what changed and is never rewritten.
16. A complaint's lot, bid and price change only while the clerks have it. Only a matched complaint has a bid or a price, and matching another lot, or sending it on as untraced, clears both.
17. An answer is due in 14 calendar days, from the complaint or its reopening, and the deadline moves at no other time. After it the complaint is marked overdue, and nothing is decided automatically.
18. Whatever is added to a timeline or a complaint is signed by whoever added it, with the time, and that's never rewritten. Nobody who has joined is renamed by someone else, so a decision keeps its signature.

### Secrets
19. A buyer never sees another buyer's complaint, messages or files, not even as a line or in a total on their own.
20. Only managers read or write private notes, and never on their own complaint, or on another's about their own lot.
21. News by mail holds only fixed words and a link.

### Saved data
22. Everything that an earlier release saved still opens, and every decision keeps its wording and its signature. One from before there were remedies awards nothing, and a payment's reference is kept whole, however long.

### Money
23. An amount is exact, and from 0,01 to 100 000 000,00 zł.
24. A manager who upholds chooses one remedy. A refund awards all that's available, and the lot comes back. A reduction awards less than that. Both need a price. No money awards nothing, and nor does a rejection. The decision keeps the price, the remedy and the award that their screen showed.
25. A complaint holds the greater of its standing award and its payments. What's available is its price, less what the same buyer's other complaints matched to that lot hold. If that leaves nothing, or another buyer's complaint matched to it holds anything, money is refused. So no decision commits the house to more for a lot than its price, across all its complaints.
26. What's owed is the standing award less the complaint's payments, and no payment is recorded that isn't owed. A refund takes none until the lot's return is recorded, which is done once, while a refund stands. Each is dated from the complaint's day to today.
27. No award, payment or return is ever rewritten or lost. Only a manager strikes out a payment or a return, with a reason, and it then counts for nothing. A return can't be struck while a payment entered after it stands.
28. Reopening ends the standing award. Payments and the return stay, and count toward the next decision. While any stands, the complaint can't be matched to another lot.
29. Nobody prices or settles their own complaint, or another's about their own lot.
30. Each decision goes by its own complaint's price, even if the buyer's other complaints about that lot have different ones. So a price that's typed too high makes more available.
31. Where an earlier release put both "14" and "014" on file for one sale and day, they're one lot for money. Their timelines stay apart. Two lots that are one for money stay one, so a correction of the sale, the day or the number that would part them is refused. Their titles and wording can still be corrected.

### Other complaints about this lot
32. On a complaint's card of the others, each line's sums are those on that complaint's own screen.
33. The card's totals are exactly its lines plus the complaint on the screen, each counted once.
34. A buyer's card tells of no match that they haven't been shown. So one of their own complaints that's with the clerks or withdrawn has no card and no line for them, unless a payment or a return stands on it.

## Other rules that a user would notice
- Anyone may join, as a buyer.
- For now the app is in English, though what people type can be in any language.
- For now buyers enter their own complaints. If one comes by letter, a clerk can invite its buyer.
- Times are Warsaw's, to the second. One in the hour that's skipped in March is refused, and one in the hour that's repeated in October has to say which it was.
- A lot is on file once for each sale, day and number, whatever their capitals, their spaces and the number's leading zeros, and all the complaints about it share its timeline. It has at most 50 notices that aren't struck out. A pair that's already on file, such as "14" and "014", keeps working, and isn't merged.
- When a lot is added, or its day or number is corrected, the clerk is shown every other lot, of any sale, whose day is within seven days and whose number has the same digits, leading zeros aside. They go on by ticking that theirs is different from each. A number without digits has to be the same number, within the same seven days. Changing only a number's capitals, spaces or leading zeros needs no tick. This only warns, and doesn't make the lots one for money or for a hired buyer.
- "Choose the lot" lists at most 50 of the lots that match, and says so if there are more. Those whose number was typed come first, leading zeros aside, and then the newest on file.
- A correction replaces the whole wording of its detail.
- Staff can't make a complaint, and nobody can complain of a sale that hasn't been held.
- A buyer sees the timeline and the price while a manager has their complaint, and afterward as each decision kept them. That includes the notices for other channels, and every source. They don't see struck notices, the clerks' matching and entering, or why it was sent back.
- If the clerks can't trace a purchase, they send it on without a bid. A manager can reject that complaint, but can't uphold it.
- Staff are warned of a notice within a minute of the bid on its channel, a room or telephone bid that isn't on the day of the sale, and a channel that differs from the buyer's account.
- They're also warned of any bid that's dated after the sale's day, of an online or written one that's dated over 90 days before that day, and of a notice that counts and is dated that early, even if a later one replaces it. Days are Warsaw's, none is refused, and a buyer sees no warning.
- A message or a file that the buyer adds after the manager has opened the complaint stops the decision once. The screen says why, shows it, and keeps what was typed. Staff's messages and private notes stop nothing, and no other step is stopped.
- A decision is begun once anything is ticked or typed. That browser then remembers what its screen showed, until that manager saves a decision, sends the complaint back or signs out. One stop tells of all that has changed, even if it was changed back while their screen showed it. A second tab is stopped for itself.
- If the timeline later gives other wording than a decision kept, the staff are shown the difference. The buyer isn't, unless a manager reopens it.
- Either side can write or attach a file at any stage. A complaint stays in To do while the buyer's word is the last, even if it's closed. A return, a payment or a strike doesn't answer them.
- A buyer is mailed a link when the desk writes, attaches a file, decides or reopens, or records or strikes out a return or a payment. One who's disabled is mailed no news, and each of their complaints tells the staff to send the answer another way.
- An amount is typed with an optional comma or point, two decimals at most and any spaces, and is shown as "12 400,50 zł".
- A complaint can be sent on without a price. Like a bid, one that's been entered can be changed, but not left blank.
- Only a manager who can decide a complaint is shown what's available, with the price of each other complaint that holds money for its lot. If what's available changes after their screen showed it, a refund is stopped once. Any other decision is saved if it still fits.
- Money is due 14 days after the decision's day, or for a refund after the return's day if that's later, and is then marked overdue. A refund that awaits its lot has no due day.
- To settle lists the complaints with money owed, earliest due first, and those that await their lot last. The desk's total includes those. A refund that earlier payments already cover isn't listed, though its own screen awaits the lot, and takes the return.
- A new payment's reference has at most 300 characters.
- A buyer reads each return, payment and strike, with its reference or reason. One can be struck out at any stage, even after a withdrawal, and a return that's struck out can be recorded again.
- A closed complaint that has paid more than it awards shows the excess as overpaid, to its buyer too. Recovering that is outside the app.
- A matched complaint's screen has a card of the other complaints that are matched to the same lot, as money counts that, open or closed, oldest first. Each line links to its complaint, and gives its day, buyer, disputed details, status, standing award and what's been paid. There's no card if there's nothing to list, and none on a letter.
- A buyer's card has only their own complaints. Rule 34 goes for a hired buyer's own complaints too, on any screen. The staff print the buyer's card, with the buyer's totals.
- A hired buyer who is a manager can disable another buyer of their own lot, since that changes an account and not a complaint.
- A clerk can enable a buyer whom a manager has disabled, even while their complaint is open.
- A file is a picture or a PDF of up to 10 MB, kept as it was sent. Each account has room for 1,000 files or 500 MB.
- A buyer has at most 20 open complaints, and 100 lines of their own in each one's history. They can't make another while 40 that they made in the last 30 days are open or withdrawn.
- Private notes can't be edited or removed.
- Whoever prints a complaint gets only what its buyer could see then. So unless a manager has it, the printout and the tab's title name the lot as the buyer did. The staff's other screens, such as a lot's, print as they're shown, and no form in a dialog is printed.
