# What the Bidder Was Told

This is a web app for the complaints desk of a Polish auction house. A buyer complains that a lot differs from its description, but the house may have corrected that description before they bid. So the app rebuilds it as it stood at the second of their bid, for the way that they bid.

1. A **buyer** says how their lot differs in maker, date, material or condition, and can add messages, photographs and reports.
2. A **clerk** matches the complaint to a lot, copies the catalog's wording, and enters the bid, the price and each notice. A *notice* is a correction that the house announced through one *channel*: in the room, online, by telephone or in writing. It counts only if it came before the bid, through the buyer's channel.
3. A **manager** rejects the complaint, or upholds it with a refund, a reduction or no money, and keeps private notes. The buyer gets a letter with the remedy, and the wording that the decision was based on.
4. The staff record the lot's return and each payment, until nothing is owed.

A lot's catalog wording and its notices are its *timeline*. A notice, a return or a payment that was entered by mistake is *struck out*, so that it stays on file but no longer counts. Each complaint's screen has a *card* that lists the other complaints about its lot, where a buyer is shown only their own.

## Trying it
This takes one complaint to its decision, in about five minutes. Start the server from the project's folder:

    ADMIN_EMAIL=you@example.com ADMIN_PASSWORD=a-long-password stet run --watch

Wait until it prints "Open http://127.0.0.1:8081". It saves in data/, and prints any mail instead of sending it. You'll be the buyer in a private window, and the admin in an ordinary one. An admin can do all that a clerk or a manager does.

**The buyer complains.**
1. Open that address in the private window, and press "Create an account". Enter `basia@example.com`, the name `Basia` and the password `a-long-password`, and press "Join". The terminal prints a code under "Your code to join". Enter it, and press "Join" again.
2. Press "Make a complaint". The sale is `Sztuka Dawna`, its day is 10 December 2026, the title is `Patrol in Winter` and the lot number is `14`. Choose "Online", give the real maker as `A later copyist`, and press "Send the complaint".

**The clerk rebuilds what she was told.**

3. Open the same address in the ordinary window, sign in as `you@example.com` with `a-long-password`, and open "Lot 14: Patrol in Winter".
4. Press "Choose the lot", and then "It isn't on file: copy it from the catalog". The maker is `Jacek Malczewski`, the date is `1912`, the material is `Oil on canvas` and the condition is `Good`. Press "Save the lot".
5. Press "Enter the bid", choose "Online", give the time as 19:30:00, and press "Save the bid". Press "Enter the price", enter `12 400,00`, and press "Save the price".
6. Press "Open the timeline". For each of these rows, press "Enter a notice", fill it in, and press "Save the notice".

   | Channel | Time in Warsaw | Maker |
   |-|-|-|
   | Online | 12:00:00 | `Studio of Malczewski` |
   | Room | 19:00:00 | `After Malczewski` |

7. Press "Basia" to go back to her complaint. It says that she was told "Studio of Malczewski". The first notice is marked "Counts". The second is marked "Another channel", since it was given in the room and she bid online. Press "Send to a manager".

**The manager decides.**

8. Choose "Uphold" and "Reduce the price", and reduce it by `3 000,00`. Give the reasons as `You weren't told that it's a copy.`, and press "Record the decision".
9. In the private window, the complaint is now upheld, and 3 000,00 zł is owed. Press "Open as a letter" to read the decision, with the wording that it keeps.

For real work, the admin invites clerks and managers at People, and whoever joins by themselves is a buyer. Admins can demote or disable each other. The server also starts without the two settings, but then nobody is staff.

## Working on it
    stet prove              # proves the claims
    stet test --scripts     # needs Node 22.15 or later, Chromium, Python 3 and tar

NOTES.md has the rules, and AGENTS.md says where a change goes. Start reading at share/told.stet, which is the central rule. src/state.stet has the tables, src/state_rules.stet lists how they may change, and src/access.stet says who may do what. The page starts in site/src/app.stet.

## Known limits
The house has accepted two risks.
- **Anyone may join, so strangers can fill the server.** In seconds, one account can take its month's share, which is about 75 MB of memory (measured, with 40 complaints of 99 of the longest messages each). It can also take 500 MB of disk. So six or seven fill a server of 512 MB, and their rows are never removed. To require invitations, set `anyone_may_join` to `false` in share/joining.stet, and release again. Staff then invite each buyer at People, and those who have joined keep their accounts.
- **A former buyer may be hired.** They're kept from changing their lots, and other buyers' complaints about those, but can read the timelines. That goes by their account and their complaints. So a second account escapes the rule, and so does a lot that they named wrongly and that isn't yet matched. As a manager, they can also reject an unmatched complaint that names their lot as "nr 14", or disable another buyer of their lot.

These limits are about lots and their timelines.
- A lot can go on file twice. The clerk is warned only of lots within seven days whose number has the same digits. One that's further off, has other digits or is ticked as different gets its own timeline and its whole price.
- "Choose the lot" suggests no lot for a buyer's "nr 14" or wrong day, and "It isn't on file" starts from what the buyer typed.
- A lot that holds money can be renumbered with no word of that, and its old number can then be added again with the whole price.
- A notice that's dated after the sale gets no warning.
- A wrong match can be changed to another lot, but can't be taken off, even if the complaint is sent on as untraced.

These are about money.
- A price that's typed too high makes more money available. If it differs from another complaint's about the lot, the manager is shown both, but it isn't flagged or stopped.
- An overpayment still shows after a later refund has deducted it, so the house could take it twice.
- Two clerks can record one transfer twice, if both fit in what's owed.
- A payment that's struck out on a complaint that no longer owes it can't be recorded again.
- Nothing flags that the house still has a lot whose refund was reopened and rejected.
- A lot's return counts only for its own complaint, so a refund on another awaits a lot that's already back.

The rest are about accounts and the page.
- A clerk can enable a buyer whom a manager has disabled, even while their complaint is open.
- The staff aren't told when a buyer's mail is refused. Only the server's log says so.
- The desk's search finds nothing for "Lot 26", though "26" finds it.
- A printout can lose the totals of the card of other complaints, if a page ends between its lines.

## What's proved
Stet's prover has shown that each of these holds for every input. They're about what the server saves and sends. What the page shows or prints is only tested.

- **What the bidder was told.** Each detail is worded as in the latest notice that came before the bid through the buyer's channel, or else as in the catalog. Struck notices are left out, and no others are. A notice after the bid, or through another channel, changes nothing. No two that stand ever tie, so the order in which they were entered doesn't matter.
- **The timeline.** Only staff change a lot. They can't if a complaint of their own names its day and number, is matched to it or to another lot with the same sale, day and number, or is open and not yet matched. No notice or catalog entry is ever lost or rewritten. Notices and bids are timed to the second, and never in the future.
- **The lot, the bid and the price.** Nobody sets them in their own complaint. They change only while the clerks have it, and a bid or a price is never carried over to another lot.
- **Decisions.** Only a manager decides or reopens, and never their own complaint. A decision is only for a complaint that's with a manager, and closes it. It keeps the manager's outcome and reasons, and exactly what the timeline gave at that moment. It's never changed or removed, and is sent to its readers as it was kept.
- **Out-of-date screens.** With a decision, the page reports what it showed. The decision is refused if the timeline, the bid, the price or a refund's sum is now different, if the report lacks one of the buyer's messages or files, or if it says that something changed while the manager wrote. That the page notices such a change is only tested.
- **Awards.** A decision keeps its complaint's price, and the remedy that the manager chose. A refund is that price, less all that's paid or owed on the lot's other complaints at that moment. A reduction is less than that. Neither is given while anything is paid or owed on another buyer's complaint about the lot. A rejection has no remedy, and an award stands until its complaint is reopened. This is proved of each decision, and not of a lot's total, which some of the known limits can take past the real price.
- **A lot that's on file twice.** An earlier release could save both "14" and "014" for one sale and day. Two such lots count as one for money, and no change parts them.
- **Settling.** No payment is more than what's owed, and a refund isn't paid until the lot's return is recorded. A return is recorded only for a refund that has none. Each payment and return is dated from the complaint's day to today, and is never rewritten or lost. Only a manager strikes one out, and never a return while a later payment stands. A complaint keeps its lot while any stands, and nobody settles their own.
- **A lot's other complaints.** The card lists each other complaint that's matched to the lot, once, if NOTES.md lets the reader see it. With none, there's no card. Each line has the same sums as that complaint's own screen, and the totals are the lines plus the complaint on the screen. A buyer's card never has another buyer's complaint, and the staff are sent the buyer's card to print. On an upheld complaint, the buyer's card lists all their others about the lot that are upheld or have been paid anything.
- **A hired buyer's lots.** Staff who once complained of a lot can't change another's complaint that's matched to it or names it, or add to that complaint's history or notes. Nor can they match a complaint to it. Lots that are one for money, such as an older "14" and "014", count as one here, and for private notes.
- **Complaints.** A complaint is made in its buyer's own name, and its words never change. Only they withdraw it. Its deadline moves only when it's reopened. Each change adds a line to its history that says just what changed, down to a bid's source, and no line is rewritten.
- **Who and when.** Each new complaint, catalog entry, notice, strike, decision, return, payment, note and line of history records who added it and when, and that never changes.
- **Who may do what.** The server's check of a step on a complaint passes exactly when NOTES.md allows that person that step, at that stage.
- **Other buyers.** A buyer's list has all of their complaints and no others. If they ask for someone else's, or for its decisions, history, notes, files or card, they're answered as if it didn't exist. The sum that's available for a lot is sent only to a manager, and never with their own complaint.
- **The clerks' working.** A buyer is sent the matched lot's timeline, the bid and the price only while a manager has their complaint, or as a decision kept them. They're never sent the history's lines about matching, entering or sending back. While their complaint is with the clerks or withdrawn, they get no card for it and no line about it, unless a payment or a return stands on it. A buyer who joins the staff can still read any timeline on its lot's own screen.
- **Private notes.** Only a manager adds or reads one, never about themselves, and none is changed. No query or download gives a note away, or shows that there is one, except to a manager who asks for the notes on a complaint that's neither their own nor about their own lot.
- **Disabling.** A clerk never disables someone who has an open complaint.
- **News by mail.** It holds only fixed words and a link, and isn't sent if the account that's looked up for it is disabled. That it goes to the right buyer, and links to their complaint, is only tested.

One thing is proved of the page: no index, sum or conversion in its own code can crash it, whatever is typed. That leaves out Stet's parts, and the page's checks that a price reads back from its figures and that the desk's total fits.

### Where the proofs stop
- They take four jobs on trust, which are only tested: telling that two spellings or two complaints mean the same lot, adding up a complaint's payments, reading a typed amount, and working out Warsaw's days and times. A slip in one of those would leave the proofs true and the answer wrong.
- The rules about saved data are proved for every change, and are also checked as each is saved. They say nothing of rows that were saved before a rule was added. When a new release starts, it checks those rows only for tied notices, misnumbered notices and fractions of a second.
- The proofs that nothing is given away, about other buyers and private notes, cover the queries that are listed in src/privacy.stet. They leave out the queries about accounts in src/people.stet, the replies to changes, mail, and how long a reply takes.
- All of them take Stet's store and its accounts on trust, including who the caller is.

## What's only checked as it runs
The server checks these as it saves each change, and refuses one that breaks them.
- Nobody who has joined is renamed by someone else, and only staff name someone who's invited. This matters because a record of who did something holds only their account, and is shown with that account's name.
- A lot isn't put on file a second time with the same sale, day and number.

## What's only tested
Tests try the following on chosen or generated cases, so they could miss one.
- Fair requests succeed from end to end, and a complaint, a catalog entry, a notice, a bid, a price or a payment is saved as it was typed. src/model.tests compares the server with a plain model, over generated steps by buyers and staff. src/first_complaint.tests follows the steps under "Trying it".
- The four jobs that the proofs take on trust are done correctly.
- The replies to changes don't give away a note or another buyer's complaint, and the rest of a buyer's list doesn't depend on other buyers. Only staff can list or read the lots. The access tests try every route, though where a clerk looks for a note, their returns and payments are only refused.
- When a manager decides, the page sends back the evidence, the sums and the buyer's lines that it showed. The staff's messages and notes don't stop a decision.
- Once a manager has ticked or typed anything in a decision's form, a change that they may have missed stops their next press, with the reason given and their typing kept. Nothing else stops it. src/decision_stops.tests generates the changes and the ways of getting back to the form, which include a reload, Back, a new tab, signing in again and an outage. It's the manager's browser that remembers, so on another device, or after signing out, they begin afresh.
- A clerk can disable a buyer whose complaints are closed, and a manager can disable any buyer.
- Amounts, due days, and what's overdue or overpaid are shown correctly, as are the order and the total of the desk's To settle list.
- Each line of the card has the right day, buyer and disputed details, the oldest is first, and the page prints the buyer's card in place of the staff's.
- A return, a payment or a strike mails the buyer, and doesn't count as an answer.
- Each lot within seven days whose number has the same digits is shown, and has to be ticked, before a lot is saved.
- "Choose the lot" offers the lot whose number is typed first, and says when its list is cut short.
- The warnings about dates come when they should, over generated days and slips.
- The staff's printout of a complaint has no line that the buyer's lacks, at each stage. No test breaks a printout into pages.
- Earlier releases' data opens, in the four test/older_*.py scripts. It has a reference of 1,000 characters, and a lot that's on file as both "14" and "014", which the scripts correct and hire a buyer of.
- The 14 days are counted correctly, limits are kept, and files and mail arrive.
- People who act at once get a consistent result, in seven races that a thorough test runs some 200 times each. A lost reply, a crash or a restart doesn't save a change twice.
- The page shows what it should. Its tests read back the wording, the timeline, the counts and the sums.

## Stet's parts
The page uses the look, data_table, diff_view, zoomable, uploads, icons, dialog, tabs, menus, toasts, tooltips and combobox. It leaves out panes, since a complaint is read from top to bottom and printed, and shortcuts, since the work is typing in forms. The timeline is drawn by hand, as no part draws lanes.

## Putting it online
Stet's pages are experimental.

For a hosting service, run `stet release --verify --target x86_64-linux-gnu` and then `stet deploy docker`, which adds a Dockerfile and out/backup. Ship everything in out/, and give it these settings. `stet doc DEPLOY BACKUPS` has the rest.
- HOST=0.0.0.0 serves other machines, and PORT is 8080 by default. HOSTS lists the names that people call it by, separated by commas, such as notes.example.com or a router's nas.lan or nas.fritz.box. The server refuses any other, apart from an address or a local name such as localhost.
- STET_BEHIND_PROXY=https says that a proxy in front of it handles TLS. With no proxy, as on a local network, set it to `none`. Passwords and cookies then travel unencrypted.
- DATA is the folder that it saves in, with the attached files, which has to be on a disk that lasts. After the first start, set DATA_THERE=1, so that it won't start empty if that disk is missing. Back it up with `out/backup --from FOLDER --to NEW_FOLDER`, and never with cp. A release from before there were remedies refuses what this one saves, so going back to it takes a backup.
- ADMIN_EMAIL and ADMIN_PASSWORD add an admin. Use an address that's yours, since its mail can reset the password. If no admin can sign in, a new address adds another.
- SMTP is the mail relay's HOST:PORT, and SMTP_LOGIN is user:password@HOST if it needs a login. MAIL_FROM is the sender's address, and SITE_URL is where a mail's links lead.
