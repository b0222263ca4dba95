# Notes

## Open questions
The brief is silent on these. Each says what the app does until the owner decides otherwise.

- **Does a notice given in the same second as the bid count?** No, since it didn't come *before* the bid.
- **Which wins if two notices correct one detail, through one channel, in the same second?** Neither is the latest, so the second one is refused when a clerk enters it.
- **Which channels are there?** The room, online, the telephone and written (absentee) bids. Each stands alone: what's said aloud in the room doesn't count for a telephone or online bidder, unless a clerk enters it for that channel too.
- **Which bid, if the buyer made several?** A complaint has one. The form asks the clerk for the winning bid, and for a written bid, the time at which it was left.
- **Who reads the private notes?** Managers. Clerks don't, and nor do buyers.
- **Is a decision final?** The decision is, but a manager can reopen the complaint and decide again. Both decisions stay on file.
- **Should the app be in Polish?** It's in English, as the brief is. What people type can be in any language.

## Rules that always hold
### Who may see and do what
| Who | Sees | Does |
|-|-|-|
| A visitor | The sign-in form | Joins, as a buyer |
| A buyer | Their own complaints and decisions, and what they had been told, once the clerks have checked it | Complains, writes to the desk, adds files, and withdraws an open complaint |
| A clerk | Every lot and complaint, but no private note | Enters catalog wording, notices and bids, writes to buyers, and sends a complaint to a manager |
| A manager | That, and the private notes | What a clerk does. Upholds, rejects, sends back and reopens complaints, and writes private notes |
| An admin | What a manager sees | What a manager does, and gives out roles |

### What the bidder was told
1. A notice counts only if it came before the bid, through the channel that the buyer used.
2. For each detail, the latest such notice wins. If there's none, the catalog's wording stands.
3. A notice that has been struck out counts for nobody.

### The timeline
4. Buyers can't alter the timeline: not the catalog's wording, not a notice, and not the bid.
5. Nothing vanishes from a timeline. A mistaken notice is struck out with a reason, and a corrected catalog entry keeps its earlier wording.
6. No notice or bid is dated in the future.

### Complaints and decisions
7. Nobody complains in someone else's name, and what a buyer wrote is never changed or removed.
8. Only its buyer withdraws a complaint.
9. Only a manager decides or reopens a complaint.
10. Nobody works on their own complaint. A buyer who later joins the staff is still only a buyer there, and can't change that lot's timeline.
11. A decision is based on the timeline as it stood when the manager decided, and as their screen showed it.
12. A decision keeps the wording that it was based on. It's never changed or removed, whatever happens to the timeline later.
13. Every change to a complaint is in its history, which is never rewritten.

### Secrets
14. A buyer never sees another buyer's complaint, messages or files.
15. Only managers read or write private notes.
