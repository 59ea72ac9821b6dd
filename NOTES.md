# Notes

## Open questions
None.

## Rules that must always hold

### From the brief
1. Nobody but my own family can record or change my family's weight. Nor can the mediator.
2. A lot isn't paid out until the giver and the receiver have each recorded a weight at every handover.
3. A lot isn't paid out while it has a loss outside the agreed range, or two weights that disagree, that the mediator hasn't settled.
4. A payout's shares add up to exactly its sales' prices, to the piastre, and none is below zero.
5. Only a mediator sets the normal losses and the shares, and settles anything.

### Added to keep the book fair
6. I can't see the other family's weight until I've recorded mine, and once both are in, neither can change.
7. A lot keeps the terms that it was opened under, and every family that has weighed it.
8. From a lot's first payout on, its weights, rulings and settlements are final. A payout's sales and shares never change, and a closed lot stays closed.
9. Only my family can say that it has received its share.
10. Every change to a lot is written in its history just as it happened, with who made it and when, and nothing there is changed or removed.
11. My family is paid its agreed share of each payout. Only a deduction for an unusual loss of ours can lower it, and over all of a lot's payouts no more is taken than the mediator set.
12. A lot is opened under the terms that a mediator set last, and each of its stages is done by a family of that trade.
13. A mediator belongs to no family.
14. No lot closes with a sale unpaid, and no sale is paid out twice. A sale that the mediator has withdrawn counts toward nothing.
15. Where two families' weights agree, nobody can newly put another figure in their place.
16. No one account records both weights of a handover. A correction counts, and so does a weight that an earlier release saved.
17. Every account has a number, which never changes and is never given to another.
18. A lot's sales never weigh more than its pellets.
19. Sales and payouts are each numbered from 1 within their lot, and no number is reused.
20. A warning never stops my family from recording what its scale says, and never alters the figure.
21. If I go back from a warning, nothing is saved, and nobody else can tell what I typed.
22. No family can change a sale that a mediator has recorded or corrected.
23. A weight that I set out to save is saved as I typed it, or I'm told that it wasn't, unless I go back or leave.
24. Searching for a lot's whole description finds it, for anyone who may see that lot.

### Who may see and do what
| Who | Sees | Does |
|-|-|-|
| A visitor | Nothing | Creates an account, and signs in |
| A newcomer, who has no family yet | Their own name | Waits for a mediator |
| A member of a family | The terms, the families and who is in them, and the lots that their family works on | Records and corrects their family's weights, writes notes, and confirms that each of its shares came. Sorters open lots, and pellet makers record sales and correct their own |
| A mediator | Every lot, but not a weight that's waiting for the other family's. Everyone's name and email address | Adds families, invites people and places them, sets the terms, settles, reassigns and cancels. Records, corrects and withdraws sales, releases payouts, and writes off what doesn't sell |
| An admin | The same as a mediator | The same as a mediator, and gives roles |

## Other rules that a user would notice
- The mediator alone decides who is in a family. Someone who has left a family may be made a mediator, and then mediate its lots.
- A family has one trade, so every handover is between two families.
- One family enters the first weight, the last or a sale, and the mediator is the check on it.
- Nobody weighs in a family's place, even if the lot then waits. The mediator can give a stage that hasn't begun to another family, or cancel a lot that has no sales but withdrawn ones.
- The app moves no money. The pellet makers hold the proceeds, and a payout is the mediator's word that the shares are final and are to be handed over.
- Weights are in kilograms to one decimal, up to 100,000. Money is in Egyptian pounds to the piastre, up to 100,000,000.
- A weight or a sum of money may be typed with the Arabic thousands mark (٬) between groups of three digits, in any language. The marks leave the field as its form is sent. One that's anywhere else is refused.
- A lot is weighed four times, in order: by the sorters as it comes in, by both families at each of the two handovers, and by the pellet makers at the end.
- Someone who gave one weight of a handover and is then moved to the other family gets no form for its weight, and is told that a relative has to record it.
- Two weights agree if they differ by no more than the terms' tolerance, as a part of the larger. The weight that counts is then halfway between them, rounded down.
- A family may correct its own weight until a loss has been worked out from it, or the other family's is in. After that the mediator can rule on the first weight, the last, or two that disagree, and the recorded ones stay beside the ruling.
- A ruling can be changed until the first payout. That goes for one that an earlier release saved over two weights that agree, which still counts.
- A loss that's exactly on a limit of its range is normal. One that's too small is questioned too, and so is a gain.
- Before a weight or a correction is saved, whoever typed it is warned if it would give an unusual loss to the stage that has just ended, under the lot's own terms. The warning names the stage, the loss or gain as the lot would show it, and the normal range. They can go back to the form, or record it anyway.
- A warning compares the typed weight alone with the one that counts at the start of the stage, as the screen has it. The other family's hidden weight plays no part, so near a limit, the weight halfway between the two can be judged otherwise.
- A family is never warned that its weight disagrees with the other's, since that weight has to stay hidden. So two weights that each give a normal loss can still hold a lot with no warning.
- There's no warning while the weight at the start of the stage is in dispute, or for a lot's first weight or a correction of it, a ruling or a sale.
- An open question follows the lot. A plain one becomes the warning if the loss becomes unusual meanwhile, and a warning becomes the plain question if it becomes normal.
- A family is asked once at most. If its weight can't be changed afterward, the warning says so, even if the other family's came in while the warning was open.
- If someone else's change takes a weight's form away after it has been sent, as during its question, whoever typed it is told that it wasn't saved, and what it was. That stays until they dismiss it or leave the screen. A figure that hadn't been sent is quoted in a notice.
- A weight that comes too late is refused as final. The refusal says to ask the mediator only where the mediator can rule on it.
- A settlement and its deduction count only while the stage's weights are those that the mediator saw. If one changes, the loss is judged afresh. If it's changed back before the loss is settled again, they count again.
- In settling a loss, the mediator may deduct an amount from that family's share. Each payout takes what remains of it, up to that family's agreed part of that payout, and the other two families get half each. Whatever remains when the lot closes is dropped.
- From the first payout until it closes, a lot shows what remains of each deduction. Once it has no pellets left, it shows what's really taken, and its history keeps the amount that the mediator set.
- An odd piastre goes to the family that's earlier in the chain.
- Once its pellets are weighed, a lot can have up to 100 sales, worth EGP 100,000,000 in all. Those that are paid out count toward both limits, and those that are withdrawn toward neither.
- A sale, a correction or a ruling is refused if it would leave more sold than the pellets' weight that counts.
- A sale shows its price per kilogram to the nearest piastre, with a half going up.
- Until a sale is paid out, the mediator may correct it, or withdraw it with a reason. A withdrawn sale stays on the lot, with that reason.
- The pellet makers may correct a sale until it's paid out, unless a mediator has recorded or corrected it, even with the same figures. The families then see that reason beside it.
- A payout covers all the sales that are waiting, and needs at least one. Their prices are added up and then divided. Its shares are shown as soon as there's a sale, and can still change until it's released.
- A payout that leaves no pellets closes the lot. After any other, while no sale is waiting, the lot is "Partly sold", and the mediator can write off all the rest, with a reason. That closes it as "Paid out", and isn't a stage's loss.
- Each payout's shares are confirmed separately, in any order. The pellet makers' own counts as received at once, and a share of zero isn't confirmed or listed as owed.
- A sale, correction, withdrawal, payout or write-off from a screen that doesn't show the lot's latest sales is refused as changed, before any other reason but who is asking. So is a payout whose shares or kilograms left aren't those on the screen.
- On Lots, the price and a family's share are totals over the lot's sales, paid out or not.
- Today asks the pellet makers to sell for as long as a lot can take another sale. It never asks the mediator to write anything off.
- A sale that an earlier release saved is sale 1, of all the lot's pellets as they counted then, and its payout is payout 1. Their lines in the history read as they did, with no number or weight.
- A lot that an earlier release canceled after its sale stays canceled, and is in no total. Its sale shows as withdrawn, for the reason that the lot was canceled.
- A lot's families and the mediator can add notes to it at any time, even after it's closed.
- Accounts are numbered from 1 in the order that they were made, and a withdrawn invitation leaves a gap. The number is beside the name in each line of a lot's history, and on the Families and People screens. Two people may share a name.
- Someone who is invited again as a member, with "No family", stays in theirs. Choosing another family moves them, and inviting them as a mediator or an admin takes them out.
- Two families can't have names that differ only in case, spaces, accents, vowel marks, unseen marks, or the usual Arabic spellings: أ or ا, ي or ى, and ة or ه.
- Searching the lots for "Lot 2", in any case, or for "شحنة ٢" is the same as searching for "2". That finds lot 2, and any lot with a 2 in its description or a family's name. "Lot 1,500" finds what "1500" does, and also any lot with "1,500" there.
- The Losses screen goes by the day that a lot was opened, and leaves out canceled lots. It draws a dot for each family's latest 30.
