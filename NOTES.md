# Notes

## Open questions
None.

## Rules that must always hold

### From the brief
1. Nobody but my own family can record or change my family's weight. Nor can the mediator.
2. A lot isn't paid out until the giver and the receiver have each recorded a weight at every handover.
3. A lot isn't paid out while it has a loss outside the agreed range, or two weights that disagree, that the mediator hasn't settled.
4. The families' shares add up to exactly the sale price, to the piastre, and none is below zero.
5. Only a mediator sets the normal losses and the shares, and settles anything.

### Added to keep the book fair
6. I can't see the other family's weight until I've recorded mine, and once both are in, neither can change.
7. A lot keeps the terms that it was opened under, and every family that has weighed it.
8. Once a lot is paid out or canceled, its weights, price and shares never change.
9. Only my family can say that it has received its share.
10. Every change to a lot is written in its history just as it happened, with who made it and when, and nothing there is changed or removed.
11. My family is paid its agreed share. Only a deduction for an unusual loss of ours can lower it.
12. A lot is opened under the terms that a mediator set last, and each of its stages is done by a family of that trade.
13. A mediator belongs to no family.
14. Once a lot has sold, the only way to close it is to pay it out.
15. Where two families' weights agree, nobody can newly put another figure in their place.
16. No one account records both weights of a handover. A correction counts, and so does a weight that an earlier release saved.
17. Every account has a number, which never changes and is never given to another.

### Who may see and do what
| Who | Sees | Does |
|-|-|-|
| A visitor | Nothing | Creates an account, and signs in |
| A newcomer, who has no family yet | Their own name | Waits for a mediator |
| A member of a family | The terms, the families and who is in them, and the lots that their family works on | Records and corrects their family's weights, writes notes, and confirms that its share came. Sorters open lots, and pellet makers record sales |
| A mediator | Every lot, but not a weight that's waiting for the other family's. Everyone's name and email address | Adds families, invites people and places them, sets the terms, settles, reassigns, cancels, and releases payouts |
| An admin | The same as a mediator | The same as a mediator, and gives roles |

## Other rules that a user would notice
- The mediator alone decides who is in a family. Someone who has left a family may be made a mediator, and then mediate its lots.
- A family has one trade, so every handover is between two families.
- One family enters the first weight, the last or the price, and the mediator is the check on it.
- Nobody weighs in a family's place, even if the lot then waits. The mediator can give a stage that hasn't begun to another family, or cancel a lot that hasn't sold.
- The app moves no money. The pellet makers hold the proceeds, and a payout is the mediator's word that the shares are final and are to be handed over.
- Weights are in kilograms to one decimal, up to 100,000. Money is in Egyptian pounds to the piastre, up to 100,000,000.
- A lot is weighed four times, in order: by the sorters as it comes in, by both families at each of the two handovers, and by the pellet makers at the end.
- Someone who gave one weight of a handover and is then moved to the other family gets no form for its weight, and is told that a relative has to record it.
- Two weights agree if they differ by no more than the terms' tolerance, as a part of the larger. The weight that counts is then halfway between them, rounded down.
- A family may correct its own weight until a loss has been worked out from it, or the other family's is in. After that the mediator can rule on the first weight, the last, or two that disagree, and the recorded ones stay beside the ruling.
- A ruling can be changed until the lot is closed. That goes for one that an earlier release saved over two weights that agree, which still counts.
- A loss that's exactly on a limit of its range is normal. One that's too small is questioned too, and so is a gain.
- A settlement and its deduction count only while the stage's weights are those that the mediator saw. If one changes, the loss is judged afresh. If it's changed back before the loss is settled again, they count again.
- In settling a loss, the mediator may deduct an amount from that family's share. No more than the share is taken, and the other two families get half each. Once the lot has sold, it shows what's really taken, and its history keeps the amount that the mediator set.
- An odd piastre goes to the family that's earlier in the chain.
- Shares are shown as soon as the pellets sell, and can still change until the payout. Until then the pellet makers or the mediator may correct the sale.
- A lot that an earlier release canceled after its sale stays canceled, and is in no total.
- The pellet makers' own share counts as received at the payout. The other two families confirm theirs, even if it's zero.
- A lot's families and the mediator can add notes to it at any time, even after it's closed.
- Accounts are numbered from 1 in the order that they were made, and a withdrawn invitation leaves a gap. The number is beside the name in each line of a lot's history, and on the Families and People screens. Two people may share a name.
- Someone who is invited again as a member, with "No family", stays in theirs. Choosing another family moves them, and inviting them as a mediator or an admin takes them out.
- Two families can't have names that differ only in case, spaces, accents, vowel marks, unseen marks, or the usual Arabic spellings: أ or ا, ي or ى, and ة or ه.
- Searching the lots for "Lot 2", in any case, or for "شحنة ٢" is the same as searching for "2". That finds lot 2, and any lot with a 2 in its description or a family's name.
- The Losses screen goes by the day that a lot was opened, and leaves out canceled lots. It draws a dot for each family's latest 30.
