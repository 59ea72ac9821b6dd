# Weight Book

A shared weight book for Cairo's family recycling workshops, in Arabic and English. It follows each lot of plastic from the sorters to the washers to the pellet makers. At each handover both families record a weight, and neither sees the other's first. Weights that disagree and losses outside the agreed range go to a mediator, and the lot isn't paid out until they're settled. The app charts where the weight went, and divides each sale to the piastre. NOTES.md has the rules.

## Starting it

    ADMIN_EMAIL=you@example.com ADMIN_PASSWORD=… stet run --watch   # at http://127.0.0.1:8081

That needs Node 22.15 or later, and prints any mail in place of sending it. Sign in as the admin, who is also a mediator. Set the terms, add a family for each trade, and invite its members, or place those who have joined by themselves. A sorter can then open the first lot.

    stet prove --thorough
    stet test --thorough --scripts    # also needs Chromium and Python 3

## What's proved

These are proved for every mutation, and checked again as each change is saved:

- Only a member of a family records or changes that family's weight, and at a handover neither weight changes once both are in.
- A lot is paid out only if all six weights are in, each handover's two agree or have the mediator's ruling, and each loss is in its range or is the very one that the mediator settled.
- The shares that are paid out add up to exactly the sale price.
- Only a mediator sets the terms, places people in families, settles, reassigns, cancels or pays out. Only a mediator or the lot's pellet makers record its sale, and only a family confirms its own share.
- A lot keeps its terms, and every family that has weighed it. Once it's paid out or canceled, only its receipts and its history can change.
- Each change to a lot adds a line to its history, and no line is changed or removed.

These are proved of the functions that decide:

- The shares worked out before the payout add up to the price too. A family that has had no loss settled gets at least its agreed percentage, to within a piastre.
- An open lot that's sold, with every weight in and nothing to settle, is always in a state to be paid out.
- A saved lot and its history are read only for a mediator or one of its three families.

The proofs take Stet's store and sign-in on trust.

## What's only tested

- That each query asks as the person who called it, and that a weight is hidden until the other family's is in.
- That a new lot gets the current terms, that a deduction is split as NOTES.md says, that the payout saves the shares that were shown, and that a line of history says what really happened.
- That a mediator is in no family.
- Everything on the page, including the charts and the totals over many lots.
- Screens that are out of date, people acting at once, lost replies, crashes and restarts.

No native speaker has checked the Arabic, and mail is only in English.

## Whom you trust

A mediator decides who is in each family, and so could place a second account of their own in one. Each line of a lot's history names its author. Any admin can demote or disable the others.

## The code

Start at src/lot_record.stet, which is what's saved about a lot. losses.stet and shares.stet do the sums, state.stet and lot_rules.stet hold the rules, and access.stet and actions.stet say who may do what, and when. The page is in site/src/, and its Arabic in site/catalogs/ar.json. `stet build` lists any sentence that's missing there. After changing a saved type, run `stet accept`.

The page uses Stet's look, data table, dialogs, menus, tabs, toasts, tooltips, icons and avatars. It leaves out the combobox, since a trade has few enough families for a phone's own picker. Stet has no part for charts, so those are plain HTML and CSS.

## Putting it online
Stet's pages are experimental, and `stet doc KNOWN.pages` lists their known bugs.

For a hosting service, run `stet release --verify --target x86_64-linux-gnu` and then `stet deploy docker`, which adds a Dockerfile and out/backup. Ship everything in out/, and give it these settings. `stet doc DEPLOY BACKUPS` has the rest.
- HOST=0.0.0.0 serves other machines, and PORT is 8080 by default. HOSTS lists the names that people call it by, separated by commas, such as notes.example.com or a router's nas.lan or nas.fritz.box. The server refuses any other, apart from an address or a local name such as localhost.
- STET_BEHIND_PROXY=https says that a proxy in front of it handles TLS. With no proxy, as on a local network, set it to `none`. Passwords and cookies then travel unencrypted.
- DATA is the folder that it saves in, which has to be on a disk that lasts. After the first start, set DATA_THERE=1, so that it won't start empty if that disk is missing. Back it up with `out/backup --from FOLDER --to NEW_FOLDER`, and never with cp.
- ADMIN_EMAIL and ADMIN_PASSWORD add an admin. Use an address that's yours, since its mail can reset the password. If no admin can sign in, a new address adds another.
- SMTP is the mail relay's HOST:PORT, and SMTP_LOGIN is user:password@HOST if it needs a login. MAIL_FROM is the sender's address, and SITE_URL is where a mail's links lead.
