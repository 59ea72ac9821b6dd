# Notes

## Open questions
None.

## Rules that must always hold
The first five are from SPEC.md, and the rest were added to keep the book fair.

1. Nobody but my own family, not even the mediator, records or changes its weight.
2. A lot isn't paid out until the giver and the receiver have each recorded a weight at every handover.
3. A lot isn't paid out while it has a loss outside the agreed range, or two weights that disagree, that the mediator hasn't settled.
4. A payout's shares add up to exactly its sales' prices, to the piastre, and none is below zero.
5. Only a mediator sets the normal losses and the shares, and settles anything.
6. A mediator belongs to no family.
7. Nobody outside my family sees its weight at a handover until the other family's is in. Neither can change after that, and if they agree, nobody can newly put another figure in their place.
8. No one account records both weights of a handover. A correction counts, and so does a weight that an earlier release saved.
9. A weight that I set out to save is saved as I typed it, warning or not, or I'm told that it wasn't. If I go back from the question or leave, nothing is saved, and nobody else can tell what I typed.
10. A lot is opened under the latest terms, and keeps them. Each stage is done by a family of that trade, which stays on the lot once it has weighed it.
11. A lot's sales never weigh more than its pellets.
12. No family can change a sale that a mediator has recorded or corrected.
13. No lot closes with a sale unpaid, and no sale is paid out twice. A withdrawn sale counts toward nothing.
14. My family is paid its agreed share of each payout. Only a deduction for an unusual loss of ours can lower it, and over all of a lot's payouts no more is taken than the mediator set.
15. From a lot's first payout on, its weights, rulings and settlements are final. A payout's sales and shares never change, and a closed lot stays closed.
16. Only my family can say that it has received its share.
17. Every change to a lot is written in its history just as it happened, with who made it and when, and nothing there is changed or removed.
18. Accounts are numbered from 1, and so are each lot's sales and its payouts. No number is changed or reused.
19. Searching for a lot's whole description finds it, for anyone who may see that lot.
20. People see and do only what this table gives them.

| Who | Sees | Does |
|-|-|-|
| A visitor | Nothing | Creates an account, and signs in |
| A newcomer, who has no family yet | Their own name | Waits for a mediator |
| A member of a family | The terms, the families and who is in them, and the lots that their family works on | Records and corrects their family's weights, writes notes, and confirms its shares. Sorters open lots, and pellet makers record sales and correct their own |
| A mediator | Every lot, and everyone's name and email address | Adds families, invites people and places them, sets the terms, writes notes, settles, reassigns and cancels. Records, corrects and withdraws sales, pays out and writes off |
| An admin | The same as a mediator | The same as a mediator, and gives roles |

## Other rules that a user would notice

### Weights
- Weights are in kilograms to one decimal, up to 100,000. Money is in Egyptian pounds to the piastre, up to 100,000,000. Either may be typed with the Arabic thousands mark (٬), but only between groups of three digits. The marks leave the field as its form is sent.
- Two weights agree if they differ by no more than the terms' tolerance, as a part of the larger. The weight that counts is then halfway between them, rounded down.
- A family may correct its weight until a loss has been worked out from it, or the other family's is in. From then until the first payout, the mediator can rule on the first weight, the last, or two that disagree, and can change any ruling. The recorded weights stay beside it.
- A loss that's exactly on a limit of its range is normal. One that's too small is questioned too, and so is a gain.
- Before a weight or a correction is saved, its author is asked one question at most, which follows the lot while it's open. It says if the weight will be final. It warns if the typed weight alone would give an unusual loss to the stage that has just ended, with the loss and the lot's normal range. A warning needs a weight that counts at that stage's start.
- If someone else's change takes a weight's form away after it was sent, a message gives the figure and says that it wasn't saved, until it's dismissed or the screen is left. A figure that hadn't been sent is quoted in a notice.
- Someone who gave one weight of a handover and is moved to the other family is told that a relative has to record its weight.

### Sales and payouts
- Once its pellets are weighed, a lot can have sales worth EGP 100,000,000 in all. A sale can be corrected, or withdrawn with a reason, until it's paid out. A withdrawn one stays on the lot.
- A mediator who saves a waiting sale, even with the same figures, takes it from the pellet makers. The families see that reason beside it until its payout.
- A payout adds up the prices of all the waiting sales, and then divides them. Its shares are shown as soon as there's a sale. An odd piastre goes to the family that's earlier in the chain.
- In settling a loss, the mediator may deduct an amount from that family's share. Each payout takes what remains of it, up to that family's agreed part, and the other two families get half each. Between payouts the lot shows what remains, and once no pellets are left, what's really taken.
- A payout that leaves no pellets closes the lot. After any other, while no sale is waiting, the lot is "Partly sold", and the mediator can write off the rest, with a reason. That closes it as "Paid out", and isn't a stage's loss.
- Each payout's shares are confirmed separately, in any order. The pellet makers' own counts as received at once, and a share of zero isn't owed.
- A request about a lot's sales from a screen that's out of date is refused as changed, before any other reason but who is asking. For a payout, that includes its shares and the kilograms left.
- If someone else changes what an open dialog is about, its next press is stopped, once. For a ruling, a settlement or a write-off, that's so even if the change reached the screen before the dialog was opened.

### Lots, people and lists
- The mediator can give a stage that hasn't begun to another family, or cancel a lot that has no sales but withdrawn ones. Notes can be added to a lot at any time.
- An earlier release's single sale is sale 1, of all the pellets, and its payout is payout 1. If that lot was canceled, the sale shows as withdrawn.
- A family has one trade. Two families can't have names that differ only in case, spaces, accents, vowel marks, unseen marks, or the usual Arabic spellings: أ or ا, ي or ى, and ة or ه.
- Two people may share a name, so each account's number is beside it in a lot's history, and on Families and People.
- Someone who is invited again as a member, with "No family", stays in theirs. Choosing another moves them, and inviting them as a mediator or an admin takes them out.
- Today asks the pellet makers to sell for as long as a lot can take another sale. On Lots, the price and a family's share cover all the lot's sales, paid out or not.
- Searching for "Lot 2", in any case, or for "شحنة ٢" is the same as searching for "2". That finds lot 2, and any lot with a 2 in its description or a family's name. "Lot 1,500" finds what "1500" does, and any lot with "1,500" there.
- Losses goes by the day that a lot was opened, and leaves out canceled lots. A family's line adds up all its lots, and has a dot for the latest 30.

### Limits that the owner has kept
Each of these could hurt a family.
- The mediator alone can take a family's whole share of a normal lot, by ruling on the first weight or the last, and deducting for the loss that this makes.
- The mediator alone can end a lot that's worth money, by withdrawing its sales and canceling it, or by writing off pellets that could still sell.
- A mediator can act inside a family through a second account, which only its number gives away. Someone who has left a family may be made a mediator, and pay out its lots.
- Someone who has seen their family's hidden weight, and is moved to the other family, can copy it.
- Disabling an admin leaves the invitations that they sent working.
- The sorters can erase their own unusual loss by correcting the first weight before the washers weigh. Only the history shows it.
- The pellet makers can shrink their own deduction by reporting a low price, since whatever remains of one is dropped when the lot closes.
- A slip that both families make at a handover can't be mended, even before a payout. The mediator can only settle the losses that it makes.
- No slip, such as in a price, can be mended after its payout.
- A share that's confirmed by mistake can't be marked as owed again.
- A weight can hold a lot with no warning, if it disagrees with the hidden one, or the weight halfway between them gives an unusual loss.
- A settlement lapses if its stage's weights change. If they're changed back before the loss is settled again, it counts again unasked, with its deduction.
- Nobody weighs in a family's place. A lot that a family takes in and never weighs out can only wait or be canceled, and the earlier families go unpaid.
- A family that has the sacks but hasn't weighed them can be replaced, and then can't open the lot.
- After 100 sales, not counting withdrawn ones, the rest of a lot can only be written off.
