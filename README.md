# Weight Book

A shared weight book for Cairo's family recycling workshops, in Arabic and English. It follows each lot of plastic from the sorters to the washers to the pellet makers. At each handover both families record a weight, and neither sees the other's first. A family is warned before it saves a weight that would give an unusual loss. Weights that disagree and losses outside the agreed range go to a mediator, and the lot isn't paid out until they're settled. The app charts where the weight went, and pays the families as the pellets sell, a part at a time and to the piastre. NOTES.md has the rules.

## Starting it

    ADMIN_EMAIL=you@example.com ADMIN_PASSWORD=… stet run --watch   # at http://127.0.0.1:8081

That needs Node 22.15 or later, and prints any mail in place of sending it. Sign in as the admin, who is also a mediator. Set the terms, add a family for each trade, and invite its members, or place those who have joined by themselves. A sorter can then open the first lot.

    stet prove --thorough
    stet test --thorough --scripts    # also needs Chromium and Python 3

## What's proved

These are proved of the server. The first four lists hold for every change that it can make, and are checked again as each is saved. "Where the proofs stop" applies to all of them.

Weights:

- Only a member of a family records or changes that family's weight.
- A lot is weighed in order. Once both weights of a handover are in, neither changes.
- No account gives both weights of a handover, even by a correction, or after moving to the other family.
- The weight that counts is the mediator's ruling, or else halfway between two that agree. The mediator can't step in at a handover whose two weights agree.
- Only an unusual loss can be settled.
- From a lot's first payout on, its weights, rulings and settlements don't change.

Sales and payouts:

- A lot is paid out only if all six weights are in, each handover's two agree or have a ruling, and each loss is normal or is the very one that the mediator settled.
- A lot's sales never weigh more than its pellets. A withdrawn sale isn't counted.
- A sale waits until it's paid out or withdrawn, and no lot closes while one is waiting.
- A payout takes all the sales that are waiting, and needs at least one. So no sale is paid out twice. Its sales and shares never change afterward.
- A payout's shares add up to exactly its sales' prices.
- Each share is the family's agreed percentage to within a piastre, less what's deducted from it, plus half of what's deducted from each of the others. So a family with no settled loss is never a whole piastre short in a payout.
- Over all of a lot's payouts, no more is deducted from a family than the mediator set. That later payouts take all that remains of a deduction is only tested.
- A payout closes its lot if it leaves no pellets, and not otherwise. A write-off needs an earlier payout, and is of all that's left. A lot that has had a payout can't be canceled.
- Sales and payouts are each numbered in order within their lot, and a sale keeps its number.

Who may do what:

- Only its own sorters open a lot, and under the latest terms.
- Each stage goes to a family of that trade. A family's trade never changes, so none is on both sides of a handover.
- Only a mediator sets the terms, or places people in families. A mediator is never placed in one.
- Only a mediator rules on a weight, settles a loss, reassigns a stage, cancels a lot, withdraws a sale, pays out or writes off. Nobody who is in a family can, whatever their role.
- Only a mediator or the lot's pellet makers record or correct a sale.
- Once a mediator has recorded or corrected a sale, no family can change it. That leaves out what a mediator entered under an earlier release: a sale that was already in the book counts as the pellet makers' until a mediator next corrects it.
- Only a family itself confirms that its share came.

The record:

- A lot keeps its terms, and every family that has weighed it. Once it's closed, only its receipts and its history can change.
- Each change to a lot adds one true line to the end of its history, with its real author and time. No line is changed or removed.
- Every account that has a name has a number, and no number is changed or removed.

What the server tells people, and what it accepts:

- **A weight stays hidden until the other family's is in.** Until then neither the figure, nor any that it corrected, affects what anyone outside that family is sent: a lot, its history, a list, a total, the report or a refusal. That holds at both handovers, whoever weighs first (src/secrecy.stet and src/secrecy_refusals.stet).
- **A lot and its history are read only on behalf of a mediator or one of its three families.** That this is always the person who asked is only tested.
- **Only a mediator or one of a lot's families adds a note to it.**
- **A lot that has nothing to settle can move on** (src/progress.stet). A family's weight is accepted in its turn, unless that account gave the other side's. From a screen that's up to date, so is a sale by the pellet makers that fits the pellets left and the lot's limits, and so is the payout. Each is saved as it was sent, and the shares are those that the mediator was shown.
- **The shares that are worked out for a screen** are those that are due, or for a past payout, those that were paid. A price per kilogram is to the nearest piastre, with a half going up. Passing these on to each screen and total is only tested.
- **An out-of-date screen overwrites nothing on a lot.** Each request says what its screen showed. A weight, a ruling, a settlement or a reassignment is refused if what it would replace has changed since. Recording, correcting or withdrawing a sale, a payout and a write-off are refused if the waiting sales or the last sale's number have changed.
- **A refused weight says to ask the mediator only if the mediator can then rule on it.**
- **Inviting someone as a member never leaves them without a family, if they had one.** Which family they end up in is only tested.
- **A lot from before partial sales keeps its money** (src/old_lots.stet). It stays open or closed, and keeps the shares that were paid. Unless it was canceled, its sale is of all its pellets at the same price. It starts within the rules above on weight sold and on deductions.

### Where the proofs stop

- They go by what's saved. For a new lot, a correction, a ruling, a deduction, a reassignment and the terms, it's only tested that this is what the person sent.
- They take Stet's store and sign-in on trust, and end at the server's reply, so they don't cover the page. They say nothing of a request that crashes, or of how long one takes.
- They cover the changes that this release makes. For lots that were saved earlier, the server checks only the families' trades as it starts.
- They go by the weights that count. By a ruling on the first weight, the last, or two that disagree, the mediator can make a loss normal or unusual. A ruling that an earlier release saved over two that agree still counts, and can be changed.
- A settlement lapses if its weights change, and counts again if they're changed back.
- Apart from the two weights of a handover, they go by who is in a family now. Someone who is moved to another family, or leaves and is made a mediator, still knows what they knew.
- New code that reads a lot has to be listed in src/main.stet. Whoever lists it has to add it to the proof about hidden weights, since nothing does that for them.

## What's checked as each change is saved, but not proved

- Nobody who is in a family is made a mediator.
- Only a mediator sets someone else's name.
- No two accounts have the same number, even if one has been withdrawn.

## What's only tested

- That each query asks for a lot as the person who called it, so that a family that isn't on a lot learns nothing of it. That only mediators see email addresses.
- That no mutation copies a waiting weight to somewhere that's shown.
- That the other valid requests are accepted: opening a lot, a correction, a ruling, a settlement, the mediator's own sale, a withdrawal, a write-off, a receipt, canceling a lot with no sale standing, and those about people, families and terms.
- That a lot's sales stop at 100, and at EGP 100,000,000 in all. That a share of zero isn't owed, and that a write-off stays out of the losses.
- That two families' names don't read alike, and that the number beside a name is that account's.
- Searching the lots, and that any lot is found by its whole description.
- That a weight is saved as typed, or else its author is told, whatever others do to the lot or to their place meanwhile (src/unsaved_weights.tests).
- That every field for a weight or for money takes the Arabic thousands mark, and only between groups of three digits (src/thousands.tests).
- The warning of a weight that looks wrong: when it comes, what it says, that an open question follows the lot, that going back saves nothing, and that recording anyway saves the figure as typed. The page works it out from the lot that it was sent, which is proved to have no hidden weight, and with the same proved test of a normal loss as the server.
- Everything on the page, including the charts, and that the totals over many lots are right. src/sales_model.tests compares one lot's sales, payouts and totals with a plain model.
- That a book from the first release opens, and its accounts get their numbers (test/old_book.py). That one from before partial sales opens with the same totals and histories (test/one_sale_book.py). That an earlier release's sale is the pellet makers' until a mediator corrects it (test/unmarked_sale_book.py).
- That the page sends what it really showed, and the other screens that can be out of date: the terms, a family's name and someone's place.
- People acting at once, lost replies, crashes and restarts.

No native speaker has checked the Arabic, and mail is only in English.

## Whom you trust

- A mediator alone decides who is in each family, and so could place a second account of their own in one. Each line of a lot's history shows its author's name and account number, which tells that account from a member of the same name. The book knows accounts and not people, so someone with two could still give both weights of a handover.
- Someone who has left a family may be made a mediator, and then settle and pay out its lots. Any admin can demote or disable the others.
- One family enters the first weight, the last or a sale, and the mediator is the only check on it. After the first payout, nobody can mend a slip in a weight. The sorters can correct the first weight until both weights of the first handover are in.
- Nobody weighs in a family's place. If a family takes a lot in and never weighs it out, the lot waits, and the earlier families go unpaid.
- The mediator alone can withdraw a real sale before its payout, or write off pellets that could still sell. The lot and its history show each, with the reason.
- The app moves no money. The pellet makers hold the proceeds, and each of the other families says when its share has come.

## The code

Start at src/lot_record.stet, which is what's saved about a lot, and ledger.stet, which is its sales and payouts. losses.stet, shares.stet and share/verdicts.stet do the sums, state.stet, lot_rules.stet and history_rules.stet hold the rules, and access.stet and actions.stet say who may do what, and when. progress.stet and the secrecy files are only proofs, and never run. The page is in site/src/, and its Arabic in site/catalogs/ar.json. `stet build` lists any sentence that's missing there. After changing a saved type, run `stet accept`.

The page uses Stet's look, data table, dialogs, menus, tabs, toasts, tooltips, icons and avatars. It leaves out the combobox, since a trade has few enough families for a phone's own picker. The question before a weight is saved is an `AlertDialog` and not a `dialog.confirm`, whose words can't follow the lot while it's open. Stet has no part for charts, so those are plain HTML and CSS.

## Putting it online
Stet's pages are experimental, and `stet doc KNOWN.pages` lists their known bugs.

For a hosting service, run `stet release --verify --target x86_64-linux-gnu` and then `stet deploy docker`, which adds a Dockerfile and out/backup. Ship everything in out/, and give it these settings. `stet doc DEPLOY BACKUPS` has the rest.
- HOST=0.0.0.0 serves other machines, and PORT is 8080 by default. HOSTS lists the names that people call it by, separated by commas, such as notes.example.com or a router's nas.lan or nas.fritz.box. The server refuses any other, apart from an address or a local name such as localhost.
- STET_BEHIND_PROXY=https says that a proxy in front of it handles TLS. With no proxy, as on a local network, set it to `none`. Passwords and cookies then travel unencrypted.
- DATA is the folder that it saves in, which has to be on a disk that lasts. After the first start, set DATA_THERE=1, so that it won't start empty if that disk is missing. Back it up with `out/backup --from FOLDER --to NEW_FOLDER`, and never with cp.
- A book from before accounts had numbers gets them at the first start. The earlier release won't open it after that, so back it up first.
- A book from before partial sales opens as it is. Back that up first too, since the earlier release may not open it again. Pages that were already open will ask to be reloaded.
- So does a book from before a sale said whether a mediator had entered it, with the same need for a backup. To keep a waiting sale from the pellet makers, a mediator opens Correct and saves it as it is.
- ADMIN_EMAIL and ADMIN_PASSWORD add an admin. Use an address that's yours, since its mail can reset the password. If no admin can sign in, a new address adds another.
- SMTP is the mail relay's HOST:PORT, and SMTP_LOGIN is user:password@HOST if it needs a login. MAIL_FROM is the sender's address, and SITE_URL is where a mail's links lead.
