# Weight Book

This is a shared weight book for Cairo's family recycling workshops, in Arabic and English. It follows each lot of plastic from the sorters to the washers to the pellet makers. At each handover both families record a weight, and neither sees the other's first. If the two disagree, or a stage loses an unusual amount, the lot isn't paid out until a mediator settles it. As the pellets sell, the book works out each family's share to the piastre.

The app moves no money. The pellet makers hold the proceeds, and hand over the shares once the mediator releases a payout. Everyone has to trust the mediator, and any admin can demote or disable the others. NOTES.md has the rules, and ends with the limits that could hurt a family.

## One lot, from start to end

You need Stet, and Node 22.15 or later. Start the server in this folder, where it keeps the book in data/ and prints each mail in place of sending it.

    ADMIN_EMAIL=admin@example.com ADMIN_PASSWORD=a-long-password stet run

1. Open http://127.0.0.1:8080, and sign in with that address and password. The admin is also a mediator.
2. On **Terms**, press **Set the terms**, and **Save** the suggested ones. Sorting may lose 5% to 15% for a 40% share, washing 4% to 12% for 25%, and pellet making 1% to 6% for 35%. Two scales may differ by 1%.
3. On **Families**, use **Add a family** to add Hanna for sorting, Girgis for washing and Fawzy for pellet making.
4. Press **People**, and use **Invite someone** to put Mariam in Hanna, Youssef in Girgis and Adel in Fawzy. Give each an address such as mariam@example.com. The server prints a link for each, just after "You're invited". To act as one of them, open their link, set a password, press **Sign in with it** and sign in.
5. As Mariam, press **Open a lot**. Enter 1000 kg of "Clear bottles", choose Girgis and Fawzy, and press **Open the lot**. Then record 900 kg for the handover to the washers.
6. As Youssef, open **Lot 1**. Mariam's weight reads "Weighed, and hidden for now". Record 898 kg, and answer **Yes, record it**. The two agree, so 899 kg counts, and sorting reads "Lost 101 kg (10.1%)". Then record 830 kg for the next handover.
7. As Adel, open the lot, and record 830 kg and then 800 kg of pellets, answering yes to each. Washing reads "Lost 69 kg (7.7%)", and pellet making "Lost 30 kg (3.6%)". Enter the buyer "Nile Pipes" and a price of 20000 for the 800 kg, and press **Record the sale**.
8. Sign out, under your name, and sign in as the admin. Open the lot, press **Release the payout**, and answer **Yes, release it**. The lot now reads "Paid out". Hanna's share is EGP 8,000.00, Girgis's is EGP 5,000.00, and Fawzy's is EGP 7,000.00.

Mariam and Youssef can each press **We have received it** when their money comes. Until then, **Money** lists it as owed.

## What's proved

These commands run the proofs and the tests. The tests also need Chromium and Python 3.

    stet prove --thorough
    stet test --thorough --scripts

The following is proved of the server, for every request that it can be sent.

- **Weights.** Only a member of a family records or changes its weight, and no account gives both weights of a handover. A lot is weighed in order, and once both weights of a handover are in, neither changes. The weight that counts is the mediator's ruling, or else halfway between two that agree. The mediator can't step in where two agree, and can only settle a loss that's unusual.
- **Hidden weights.** Until the other family's weight is in, neither a figure nor any that it corrected affects what anyone outside its family is sent, even in a total or a refusal.
- **Sales.** A lot's sales never weigh more than its pellets. Only a mediator or its pellet makers enter one, and no family can change one that a mediator has entered. Each sale keeps its number, and waits until it's withdrawn or paid out, once.
- **Payouts.** A lot is paid out only if all six weights are in, each handover's two agree or have a ruling, and each loss is normal or settled. Its weights and decisions are then final, and so is that payout. A lot closes only with no sale waiting, by a payout that leaves no pellets, a write-off of all the rest after a payout, or being canceled before one.
- **Shares.** A payout's shares add up to exactly its sales' prices. Each is the agreed percentage to within a piastre, less what's deducted from that family, plus half of what's deducted from each of the others. Over all of a lot's payouts, no more is deducted from a family than the mediator set. The shares that are worked out for a screen are those that are due or were paid, and a price per kilogram is to the nearest piastre, with a half going up.
- **Roles.** Only a mediator sets the terms, places people, rules, settles, reassigns, cancels, withdraws a sale, pays out or writes off, and a mediator is never placed in a family. Only its sorters open a lot, under the latest terms, and each stage goes to a family of that trade. Only a family itself confirms its share. A lot is read, or given a note, only on behalf of a mediator or one of its families. Inviting someone as a member never leaves them without a family, if they had one.
- **The record.** Each change to a lot adds one true line to its history, with its author and time, and no line is changed or removed. A lot keeps its terms and the families that have weighed it, and a closed one takes only receipts and notes. An account's number never changes. A lot from before partial sales keeps the shares that were paid, and its price unless it was canceled.
- **Old screens.** A weight, a ruling, a settlement or a reassignment is refused if what it would replace isn't what the request says was shown. So is a request about a lot's sales, if those that are waiting have changed.
- **Moving on.** A family's weight is accepted in its turn, unless that account gave the other side's. From a screen that's up to date, so is a sale by the pellet makers that fits the lot's limits, and a payout with nothing to settle. Each is saved as it was sent. A refusal says to ask the mediator only if the mediator can rule on that weight.

The proofs take Stet's store and sign-in on trust, and end at the server's reply. They say nothing of a request that crashes, or of how long one takes. They go by who is in a family now, and cover only the changes that this release makes, so an older lot may hold what's now refused.

Three more rules aren't proved, but are checked as each change is saved. Nobody in a family is made a mediator, only a mediator sets someone else's name, and no two accounts have the same number.

## What's only tested

- Everything on the page is only tested, including the example above, the charts, the question before a weight is saved, the message when one isn't, and the Arabic thousands mark.
- So is the fact that each query reads a lot as the person who asked, that no mutation copies a hidden weight to somewhere that's shown, and that only mediators see email addresses.
- The other valid requests are tested to be accepted, and saved as they were sent. Old screens for the terms, a family's name and someone's place are tested to be refused.
- Tests alone cover the totals over many lots, the search, look-alike family names, which family an invitation leads to, the limits on a lot's sales, what's owed, and that later payouts take all that remains of a deduction.
- They also cover people acting at once, lost replies, crashes, restarts, and opening books that four earlier releases saved.

No native speaker has checked the Arabic, and mail is only in English.

## Putting it online

Stet's pages are experimental, and `stet doc KNOWN.pages` lists their known bugs. For a hosting service, run `stet release --verify --target x86_64-linux-gnu` and then `stet deploy docker`. Ship everything in out/, with these settings. `stet doc DEPLOY BACKUPS` has the rest.

- HOST=0.0.0.0 serves other machines, and PORT is 8080 by default. HOSTS lists the names that people call the server by, separated by commas, and it refuses any other but an address or a local name.
- STET_BEHIND_PROXY=https says that a proxy handles TLS. With no proxy, set it to `none`, and passwords and cookies then travel unencrypted.
- DATA is the folder that it saves in, on a disk that lasts. After the first start, set DATA_THERE=1, so that it won't start empty if that disk is missing.
- ADMIN_EMAIL and ADMIN_PASSWORD add an admin. Use an address that's yours, since its mail can reset the password. If no admin can sign in, a new address adds another.
- SMTP is the mail relay's HOST:PORT, and SMTP_LOGIN is user:password@HOST if it needs a login. MAIL_FROM is the sender's address, and SITE_URL is where a mail's links lead.

**Before you open an older book with a new release, back it up,** since the old release may not open it again. Use `out/backup --from FOLDER --to NEW_FOLDER`, and never cp. The book then upgrades itself, and open pages may ask to be reloaded. If it didn't save who entered a sale, that sale is the pellet makers' until a mediator opens **Correct** and saves it.

## The code

The server is in src/. Start at lot_record.stet, which is what's saved about a lot, and ledger.stet, which is its sales and payouts. The sums are in losses.stet and shares.stet, the rules in state.stet, lot_rules.stet and history_rules.stet, and who may do what, and when, in access.stet and actions.stet. The page is in site/src/, and its Arabic in site/catalogs/ar.json. AGENTS.md says what a change has to keep to. While you work on it, `stet run --watch` serves the page on port 8081, so change the port in a printed link to match.

The page uses Stet's look, data table, dialogs, menus, tabs, toasts, tooltips, icons and avatars. It leaves out the combobox, since a trade has few enough families for a phone's own picker, and asks about a weight without `dialog.confirm`, whose words can't follow the lot. Stet has no part for charts, so those are plain HTML and CSS.
