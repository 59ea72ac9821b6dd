# Weight Book

A shared weight book for Cairo's family recycling workshops, in Arabic and English. It follows each lot of plastic from the sorters to the washers to the pellet makers. At each handover both families record a weight, and neither sees the other's first. A family is warned before it saves a weight that would give an unusual loss. Weights that disagree and losses outside the agreed range go to a mediator, and the lot isn't paid out until they're settled. The app charts where the weight went, and pays the families as the pellets sell, a part at a time and to the piastre. NOTES.md has the rules.

## Starting it

    ADMIN_EMAIL=you@example.com ADMIN_PASSWORD=… stet run --watch   # at http://127.0.0.1:8081

That needs Node 22.15 or later, and prints any mail in place of sending it. Sign in as the admin, who is also a mediator. Set the terms, add a family for each trade, and invite its members, or place those who have joined by themselves. A sorter can then open the first lot.

    stet prove --thorough
    stet test --thorough --scripts    # also needs Chromium and Python 3

## What's proved

These are proved for every mutation, and checked again as each change is saved:

- Only a member of a family records or changes that family's weight. A lot is weighed in order, and at a handover neither weight changes once both are in.
- No account records or corrects one weight of a handover if the history has it giving the other, whichever families it has been in.
- A lot has a payout only if all six weights are in, each handover's two agree or have the mediator's ruling, and each loss is in its range or is the very one that the mediator settled. The weight that counts is the ruling, or else halfway between two that agree.
- A handover gets its first ruling only while its two weights disagree. Where they agree and have no ruling, the one halfway between them keeps counting.
- No change leaves a lot's sales weighing more than its pellets that count. A withdrawn sale isn't counted.
- A payout takes all the sales that were waiting, at least one, and leaves none waiting, so no sale is paid out twice. Its sales and shares never change afterward.
- A payout's shares add up to exactly its sales' prices. Each is its agreed percentage, to within a piastre, with any deductions taken and split as NOTES.md says. Only an unusual loss can be settled, and a family that has had none settled is never a piastre short in any one payout.
- Over all of a lot's payouts, no more is deducted from a family than the mediator set. From the first payout on, the lot's weights, rulings and settlements don't change.
- Each new sale and each payout takes the next number within its lot, and a sale keeps its number.
- Only its own sorters open a lot, and under the latest terms that a mediator set. Each stage goes to a family of that trade, and a family's trade never changes, so none is on both sides of a handover.
- Only a mediator sets the terms, places people in families, settles, reassigns, cancels, withdraws a sale, pays out or writes off. Only a mediator or the lot's pellet makers record or correct a sale, and only a family confirms its own share of a payout.
- A mediator is never placed in a family. Nobody who is in one settles, reassigns, cancels, withdraws a sale, pays out or writes off, whatever their role.
- A sale waits until it's paid out or withdrawn, and no lot closes while one is waiting. A payout closes its lot just when it leaves no pellets. A write-off needs an earlier payout, and is of all that's left. A lot that has had a payout can't be canceled.
- A lot keeps its terms, and every family that has weighed it. Once it's closed, only its receipts and its history can change.
- Each change to a lot adds one line to the end of its history, which has its real author and time, and tells all of that change and nothing else. No line is changed or removed.
- Every account that's given a name has a number, and no number is changed or removed.

These are proved of the queries and mutations themselves:

- **A waiting weight stays hidden** (src/secrecy.stet and src/secrecy_refusals.stet). Until the other family's is in, neither the figure nor any that it corrected makes a difference to what anyone outside that family is sent: a lot, its history, a list, a total, the report or a refusal. That holds at both handovers, whoever weighs first. A new export can't read a lot until it's listed in src/main.stet, and adding it to the proof is up to whoever lists it.
- **A lot can move on** (src/progress.stet). A family's weight isn't refused when it's their turn, unless that account gave the other side's. Nor, from a screen that's up to date, is a sale by the pellet makers that fits the pellets left and the lot's limits, or the payout of the waiting sales on a lot that has nothing to settle. The shares that are saved are those that the mediator was shown.
- **The shares that the server works out for a screen** are those that are due, and for each payout those that were paid. A price per kilogram is to the nearest piastre, with a half going up. Passing these on to each screen and total is only tested.
- **A screen overwrites nothing that it didn't show.** A weight, a ruling, a settlement or a reassignment is saved only if what it replaces is what the request says was on the screen. A sale, a correction, a withdrawal, a payout or a write-off is saved only if the request has the lot's waiting sales and its last sale's number as they stand.
- **Only a mediator or one of a lot's families adds a note to it.**
- **Inviting someone as a member never leaves them without the family that they had.** Which family they end up in is only tested.

It's also proved that the two functions that read a saved lot and its history do so only for a mediator or one of its three families. And when a lot from before partial sales is read (src/old_lots.stet), it stays open or closed, its sale is of all its pellets at the same price unless the lot was canceled, the shares that were paid are kept, and it starts within the rules above on weight sold and on deductions.

### Where the proofs stop

- They take Stet's store and sign-in on trust, and end at the server's reply. They say nothing of a call that panics, or of how long one takes.
- They cover the changes that this release makes. Of lots that were saved earlier, only the families' trades are checked as the server starts, apart from what's proved of reading them.
- They go by the weights that count. By a ruling on the first weight, the last, or two that disagree, the mediator can make a loss normal or unusual. A ruling that an earlier release saved over two that agree still counts, and can be changed.
- A settlement goes by its weights too, so one that has lapsed counts again if they're changed back.
- Apart from the two weights of a handover, they go by who is in a family now. Someone who is moved to another family, or leaves and is made a mediator, still knows what they knew.

## What's checked as each change is saved, but not proved

- Nobody who is in a family is made a mediator.
- Only a mediator sets someone else's name.
- No two accounts have the same number, even if one has been withdrawn.

## What's only tested

- That each query asks for a lot as the person who called it, so that a family that isn't on a lot learns nothing of it. That only mediators see email addresses.
- That no mutation copies a waiting weight to somewhere that's shown.
- That the other valid requests are accepted: opening a lot, a correction, a ruling, a settlement, the mediator's own sale, a withdrawal, a write-off, a receipt, canceling a lot with no sale standing, and those about people, families and terms.
- That a lot's sales stop at 100, and at EGP 100,000,000 in all. That a share of zero isn't owed, and that a write-off stays out of the losses.
- That two families' names don't read alike, and that the number beside a name is that account's.
- Searching the lots.
- The warning of a weight that looks wrong: when it comes, what it says, that going back saves nothing, and that recording anyway saves the figure as typed. The page works it out from the lot that it was sent, which is proved to have no hidden weight, and with the same proved test of a normal loss as the server.
- Everything on the page, including the charts, and that the totals over many lots are right. src/sales_model.tests compares one lot's sales, payouts and totals with a plain model.
- That a book from the first release opens, and its accounts get their numbers (test/old_book.py). That one from before partial sales opens with the same totals and histories (test/one_sale_book.py).
- That the page sends what it really showed, and the other screens that can be out of date: the terms, a family's name and someone's place.
- People acting at once, lost replies, crashes and restarts.

No native speaker has checked the Arabic, and mail is only in English.

## Whom you trust

- A mediator alone decides who is in each family, and so could place a second account of their own in one. Each line of a lot's history shows its author's name and account number, which tells that account from a member of the same name. The book knows accounts and not people, so someone with two could still give both weights of a handover.
- Someone who has left a family may be made a mediator, and then settle and pay out its lots. Any admin can demote or disable the others.
- One family enters the first weight, the last or a sale, and the mediator is the only check on it. After the first payout, nobody can mend a slip in a weight. The sorters can correct the first weight until both weights of the first handover are in.
- Nobody weighs in a family's place. If a family takes a lot in and never weighs it out, the lot waits, and the earlier families go unpaid.
- The mediator alone can withdraw a real sale before its payout, or write off pellets that could still sell. The lot and its history show each, with the reason.
- The app moves no money. The pellet makers hold the proceeds, and each of the other families says when its share has come.

## The code

Start at src/lot_record.stet, which is what's saved about a lot, and ledger.stet, which is its sales and payouts. losses.stet, shares.stet and share/verdicts.stet do the sums, state.stet, lot_rules.stet and history_rules.stet hold the rules, and access.stet and actions.stet say who may do what, and when. progress.stet and the secrecy files are only proofs, and never run. The page is in site/src/, and its Arabic in site/catalogs/ar.json. `stet build` lists any sentence that's missing there. After changing a saved type, run `stet accept`.

The page uses Stet's look, data table, dialogs, menus, tabs, toasts, tooltips, icons and avatars. It leaves out the combobox, since a trade has few enough families for a phone's own picker. The warning of a weight is an `AlertDialog` and not a `dialog.confirm`, whose words can't follow the lot while it's open. Stet has no part for charts, so those are plain HTML and CSS.

## Putting it online
Stet's pages are experimental, and `stet doc KNOWN.pages` lists their known bugs.

For a hosting service, run `stet release --verify --target x86_64-linux-gnu` and then `stet deploy docker`, which adds a Dockerfile and out/backup. Ship everything in out/, and give it these settings. `stet doc DEPLOY BACKUPS` has the rest.
- HOST=0.0.0.0 serves other machines, and PORT is 8080 by default. HOSTS lists the names that people call it by, separated by commas, such as notes.example.com or a router's nas.lan or nas.fritz.box. The server refuses any other, apart from an address or a local name such as localhost.
- STET_BEHIND_PROXY=https says that a proxy in front of it handles TLS. With no proxy, as on a local network, set it to `none`. Passwords and cookies then travel unencrypted.
- DATA is the folder that it saves in, which has to be on a disk that lasts. After the first start, set DATA_THERE=1, so that it won't start empty if that disk is missing. Back it up with `out/backup --from FOLDER --to NEW_FOLDER`, and never with cp.
- A book from before accounts had numbers gets them at the first start. The earlier release won't open it after that, so back it up first.
- A book from before partial sales opens as it is. Back that up first too, since the earlier release may not open it again. Pages that were already open will ask to be reloaded.
- ADMIN_EMAIL and ADMIN_PASSWORD add an admin. Use an address that's yours, since its mail can reset the password. If no admin can sign in, a new address adds another.
- SMTP is the mail relay's HOST:PORT, and SMTP_LOGIN is user:password@HOST if it needs a login. MAIL_FROM is the sender's address, and SITE_URL is where a mail's links lead.
