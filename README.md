# What the Bidder Was Told

A complaints desk for a Polish auction house. It rebuilds a lot's description as it stood at the second of a buyer's bid, for the way that they bid.

1. A **buyer** says how their lot differs in maker, date, material or condition, and can add messages, photographs and reports.
2. A **clerk** copies the catalog, and enters the bid and each notice, with its time and channel. The app shows which corrections count, and why the others don't.
3. A **manager** upholds or rejects the complaint, and keeps private notes. The buyer gets a letter with the wording that the decision was based on.

NOTES.md has the rules, and the questions that the brief left open.

## Starting it
    ADMIN_EMAIL=you@example.com ADMIN_PASSWORD=a-long-password stet run --watch

Open http://127.0.0.1:8081, sign in as that admin, and invite clerks and managers at People. Whoever joins by themselves is a buyer. `stet run` prints the mail that it would send, with its codes and links. The server also starts with no settings, but then nobody is staff. Admins can demote or disable each other.

    stet prove              # proves the claims
    stet test --scripts     # needs Node 22.15 or later, Chromium and Python 3

Start reading at share/told.stet, which is the central rule. src/state.stet has the tables, src/rules/ says how they may change, and src/access.stet says who may do what. The page starts in site/src/app.stet.

## What's proved
- **What the bidder was told.** Each detail is worded as in the latest notice that came before the bid through the buyer's channel, or else as in the catalog. A struck notice is left out, and no other is. One more notice after the bid, or through another channel, changes nothing.
- **The timeline.** Only staff change a lot, and nobody enters the bid or picks the lot in their own complaint. No notice or catalog entry is ever lost or rewritten, and no notice or bid is saved with a future time.
- **Decisions.** Only a manager decides or reopens, and never their own complaint. A decision holds exactly what the timeline gave at that moment, and is never changed or removed.
- **Complaints.** A complaint is made in its buyer's own name, and its words never change. Only they withdraw it. Each change adds a line to its history, and no line is rewritten.
- **Private rows.** Only a manager adds or opens a private note, and never one about themselves. Only its buyer and the staff open a line of a complaint's history, with its message or file.

The rules about saved data are proved for every mutation, and are also checked on every change. They take Stet's store and its accounts on trust.

## What's only tested
- That fair requests succeed, since the rules above would hold if everything were refused.
- That a buyer can't see another's complaint or decision, and that no reply gives away that a note exists. Both are tried on every route that the tests can find arguments for.
- That someone who complained and then joined the staff can't change that lot. It's proved that the server asks, but finding their complaints is only tested.
- That a decision is refused if the manager's screen was out of date.
- Reading times by Warsaw's clocks, refusing ties, deadlines, limits, files and mail.
- People acting at once, lost replies, crashes and restarts.
- Everything on the page. Its tests read back the wording, the timeline and the counts.

## Stet's parts
The page uses the look, data_table, diff_view, zoomable, uploads, icons, dialog, tabs, menus, toasts, tooltips and combobox. It leaves out panes, since a complaint is read from top to bottom and printed, and shortcuts, since the work is typing in forms. The timeline is drawn by hand, as no part draws lanes.

## Putting it online
Stet's pages are experimental.

For a hosting service, run `stet release --verify --target x86_64-linux-gnu` and then `stet deploy docker`, which adds a Dockerfile and out/backup. Ship everything in out/, and give it these settings. `stet doc DEPLOY BACKUPS` has the rest.
- HOST=0.0.0.0 serves other machines, and PORT is 8080 by default. HOSTS lists the names that people call it by, separated by commas, such as notes.example.com or a router's nas.lan or nas.fritz.box. The server refuses any other, apart from an address or a local name such as localhost.
- STET_BEHIND_PROXY=https says that a proxy in front of it handles TLS. With no proxy, as on a local network, set it to `none`. Passwords and cookies then travel unencrypted.
- DATA is the folder that it saves in, with the attached files, which has to be on a disk that lasts. After the first start, set DATA_THERE=1, so that it won't start empty if that disk is missing. Back it up with `out/backup --from FOLDER --to NEW_FOLDER`, and never with cp.
- ADMIN_EMAIL and ADMIN_PASSWORD add an admin. Use an address that's yours, since its mail can reset the password. If no admin can sign in, a new address adds another.
- SMTP is the mail relay's HOST:PORT, and SMTP_LOGIN is user:password@HOST if it needs a login. MAIL_FROM is the sender's address, and SITE_URL is where a mail's links lead.
