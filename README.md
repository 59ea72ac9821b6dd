# Weight Book

A shared weight book for Cairo's family recycling workshops, in Arabic and English. It follows each lot of plastic from the sorters to the washers to the pellet makers. At each handover both families record a weight, and neither sees the other's first. Weights that disagree and losses outside the agreed range go to a mediator, and the lot isn't paid out until they're settled. The app charts where the weight went, and divides each sale to the piastre. NOTES.md has the rules.

## Starting it

    ADMIN_EMAIL=you@example.com ADMIN_PASSWORD=… stet run --watch   # at http://127.0.0.1:8081

That needs Node 22.15 or later, and prints any mail in place of sending it. Sign in as the admin, who is also a mediator. Set the terms, add a family for each trade, and invite its members, or place those who have joined by themselves. A sorter can then open the first lot.

    stet prove --thorough
    stet test --thorough --scripts    # also needs Chromium and Python 3

## What's proved

These are proved for every mutation, and checked again as each change is saved:

- Only a member of a family records or changes that family's weight. A lot is weighed in order, and at a handover neither weight changes once both are in.
- No account records or corrects one weight of a handover if the history has it giving the other, whichever families it has been in.
- A lot is paid out only if all six weights are in, each handover's two agree or have the mediator's ruling, and each loss is in its range or is the very one that the mediator settled. The weight that counts is the ruling, or else halfway between two that agree.
- A handover gets its first ruling only while its two weights disagree. Where they agree and have no ruling, the one halfway between them keeps counting.
- The shares that are paid out add up to exactly the sale price. Each is its agreed percentage, to within a piastre, with any deductions taken and split as NOTES.md says. Only an unusual loss can be settled, and a family that has had none settled is never a piastre short.
- Only its own sorters open a lot, and under the latest terms that a mediator set. Each stage goes to a family of that trade, and a family's trade never changes, so none is on both sides of a handover.
- Only a mediator sets the terms, places people in families, settles, reassigns, cancels or pays out. Only a mediator or the lot's pellet makers record its sale, and only a family confirms its own share, after the payout.
- A mediator is never placed in a family. Nobody who is in one settles, reassigns, cancels or pays out, whatever their role.
- A lot that has sold can't be canceled or lose its sale, so only a payout closes it.
- A lot keeps its terms, and every family that has weighed it. Once it's paid out or canceled, only its receipts and its history can change.
- Each change to a lot adds one line to the end of its history, which has its real author and time, and tells all of that change and nothing else. No line is changed or removed.
- Every account that's given a name has a number, and no number is changed or removed.

These are proved of the queries and mutations themselves:

- **A waiting weight stays hidden** (src/secrecy.stet and src/secrecy_refusals.stet). Until the other family's is in, neither the figure nor any that it corrected makes a difference to what anyone outside that family is sent: a lot, its history, a list, a total, the report or a refusal. That holds at both handovers, whoever weighs first. A new export can't read a lot until it's listed in src/main.stet, and adding it to the proof is up to whoever lists it.
- **A lot can move on** (src/progress.stet). A family's weight isn't refused when it's their turn, unless that account gave the other side's. Nor is the pellet makers' sale once the pellets are weighed, or the payout of a sold lot that has nothing to settle. The shares that are saved are those that the mediator was shown.
- **The shares that the server works out for a screen** are those that are due, and after the payout those that were paid. Passing them on to each screen and total is only tested.
- **A screen overwrites nothing that it didn't show.** A weight, a ruling, a settlement, a sale or a reassignment is saved only if what it replaces is what the request says was on the screen.
- **Only a mediator or one of a lot's families adds a note to it.**
- **Inviting someone as a member never leaves them without the family that they had.** Which family they end up in is only tested.

It's also proved that the two functions that read a saved lot and its history do so only for a mediator or one of its three families.

### Where the proofs stop

- They take Stet's store and sign-in on trust, and end at the server's reply. They say nothing of a call that panics, or of how long one takes.
- They cover the changes that this release makes. Of lots that were saved earlier, only the families' trades are checked, as the server starts.
- They go by the weights that count. By a ruling on the first weight, the last, or two that disagree, the mediator can make a loss normal or unusual. A ruling that an earlier release saved over two that agree still counts, and can be changed.
- A settlement goes by its weights too, so one that has lapsed counts again if they're changed back.
- Apart from the two weights of a handover, they go by who is in a family now. Someone who is moved to another family, or leaves and is made a mediator, still knows what they knew.

## What's checked as each change is saved, but not proved

- Nobody who is in a family is made a mediator.
- Only a mediator sets someone else's name.
- No two accounts have the same number, even if one has been withdrawn.

## What's only tested

- That each query asks for a lot as the person who called it, so that a family that isn't on a lot learns nothing of it. That only mediators see email addresses.
- That no mutation copies a waiting weight to somewhere that's shown.
- That the other valid requests are accepted: opening a lot, a correction, a ruling, a settlement, a receipt, canceling an unsold lot, and those about people, families and terms.
- That two families' names don't read alike, and that the number beside a name is that account's.
- Searching the lots.
- Everything on the page, including the charts, and that the totals over many lots are right.
- That a book from the first release opens, and its accounts get their numbers (test/old_book.py).
- That the page sends what it really showed, and the other screens that can be out of date: the terms, a family's name and someone's place.
- People acting at once, lost replies, crashes and restarts.

No native speaker has checked the Arabic, and mail is only in English.

## Whom you trust

- A mediator alone decides who is in each family, and so could place a second account of their own in one. Each line of a lot's history shows its author's name and account number, which tells that account from a member of the same name. The book knows accounts and not people, so someone with two could still give both weights of a handover.
- Someone who has left a family may be made a mediator, and then settle and pay out its lots. Any admin can demote or disable the others.
- One family enters the first weight, the last or the price, and the mediator is the only check on it. The sorters can correct the first weight until both weights of the first handover are in.
- Nobody weighs in a family's place. If a family takes a lot in and never weighs it out, the lot waits, and the earlier families go unpaid.
- The app moves no money. The pellet makers hold the proceeds, and each of the other families says when its share has come.

## The code

Start at src/lot_record.stet, which is what's saved about a lot. losses.stet and shares.stet do the sums, state.stet, lot_rules.stet and history_rules.stet hold the rules, and access.stet and actions.stet say who may do what, and when. progress.stet and the secrecy files are only proofs, and never run. The page is in site/src/, and its Arabic in site/catalogs/ar.json. `stet build` lists any sentence that's missing there. After changing a saved type, run `stet accept`.

The page uses Stet's look, data table, dialogs, menus, tabs, toasts, tooltips, icons and avatars. It leaves out the combobox, since a trade has few enough families for a phone's own picker. Stet has no part for charts, so those are plain HTML and CSS.

## Putting it online
Stet's pages are experimental, and `stet doc KNOWN.pages` lists their known bugs.

For a hosting service, run `stet release --verify --target x86_64-linux-gnu` and then `stet deploy docker`, which adds a Dockerfile and out/backup. Ship everything in out/, and give it these settings. `stet doc DEPLOY BACKUPS` has the rest.
- HOST=0.0.0.0 serves other machines, and PORT is 8080 by default. HOSTS lists the names that people call it by, separated by commas, such as notes.example.com or a router's nas.lan or nas.fritz.box. The server refuses any other, apart from an address or a local name such as localhost.
- STET_BEHIND_PROXY=https says that a proxy in front of it handles TLS. With no proxy, as on a local network, set it to `none`. Passwords and cookies then travel unencrypted.
- DATA is the folder that it saves in, which has to be on a disk that lasts. After the first start, set DATA_THERE=1, so that it won't start empty if that disk is missing. Back it up with `out/backup --from FOLDER --to NEW_FOLDER`, and never with cp.
- A book from before accounts had numbers gets them at the first start. The earlier release won't open it after that, so back it up first.
- ADMIN_EMAIL and ADMIN_PASSWORD add an admin. Use an address that's yours, since its mail can reset the password. If no admin can sign in, a new address adds another.
- SMTP is the mail relay's HOST:PORT, and SMTP_LOGIN is user:password@HOST if it needs a login. MAIL_FROM is the sender's address, and SITE_URL is where a mail's links lead.
