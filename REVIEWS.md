# Reviews

## 2027-01-08, at 13026b6

Two bugs, both in the warning of a weight, and both needing someone else to act while a question is open. I found none in the money, in who may see or do what, or in what's saved.

### What I tried
- **The page, in scenes:** weights typed in odd ways in both languages, double presses, lost and late replies, a reload, a restart and a change of account during a warning, and other people's changes under open dialogs. Also changed rulings, two deductions on a partly sold lot, odd addresses, repeated invitations and look-alike family names. I looked at it in Arabic, on a phone and on a wide screen.
- **The built server:** a visitor, a rival family, odd text and extreme numbers. Eight callers raced about 10,000 random requests over 150 lots. None got a 500, every payout and total added up, and the lots were the same after a `kill -9`.
- **Size:** with 10,000 lots, the totals, the search and the report each took about 0.1 s at most. Today's list was 27 MB and took 2 s for a family that had confirmed none of its shares.

### Bugs, worst first
Each lot is opened at 1,000 kg, under the suggested terms.

**1. A correction that's waiting on its warning is thrown away without a word.**
- Input: the sorters record 900 at the first handover, but their scale said 800. They press Correct, type 800 and press Save. While the warning is open, the washers record 800.
- Right: rule 20 says that a warning never stops a family from recording what its scale says. If rule 6 wins here, they at least have to be told that the 800 wasn't saved. They are told if the washers' weight comes just before Save ("your text may not have been saved. You had typed: 800"), or just after "Record it anyway".
- Seen: the warning and the form vanish, with no message. The 900 is final, the 800 is nowhere in the book, and the lot is held for two weights that disagree, though both scales said 800. If the washers record 900 instead, the lot goes on as normal, and not even the mediator can mend it. A correction to 880, which gets no warning, is saved at the same press.
- The same silence follows if a relative records the pellets as 810 during a warning of 700, on a lot that has weighed 900, 900, 830 and 830. With 800 typed, and so the plain question open, the page says that it changed before they could answer.

**2. A final weight is saved with no warning if its loss becomes unusual while the plain question is open.**
- Input: the first handover is weighed as 900 and 800, and the washers then record 830 going out. The pellet makers type 83, and are asked "Record 83 kg?" The mediator rules 900 at the first handover. A minute later, with that 900 on their screen, they press "Yes, record it".
- Right: NOTES.md says that they're warned before a weight is saved, going by the start of the stage "as the screen has it". So they should read "Washing would lose 817 kg (90.8%)", as they do if the ruling comes just before they press "Record the weight". An open warning follows the lot in the other direction, without asking twice.
- Seen: the question never changes, 83 is saved for good, and the lot is held. It's the same if the sorters have recorded 900, and correct their first weight to 2,000 while the washers are being asked "Record 900 kg?"

### For the owner to decide
README.md or NOTES.md names each of these. I tried them, and they could hurt a family.
- **The mediator alone can take a family's whole share of a normal lot.** On 1,000, 900, 900, 830, 830 and 800, they rule the first weight to be 2,000, and deduct for the loss that this makes. Of EGP 20,000 the sorters get 0, in place of 8,000.
- **The mediator alone can end a lot that's worth money.** They can withdraw an EGP 20,000 sale and cancel the lot, which leaves nobody owed anything. Or they can pay out 1 kg, and write off the other 799.
- **A mediator can act inside a family.** A second account that they invited into the sorters' family changed its first weight from 1,000 to 5, under a member's name. Only its number gave it away. And a washer who left their family and was made a mediator paid out that family's lot.
- **Someone who is moved can copy a hidden weight.** A sorter who only read their family's 900 was moved to the washers, and recorded 900 for them.
- **The sorters can erase their own unusual loss.** They record 700 going out, and correct the first weight to 780 before the washers weigh. Nothing is questioned, and only the history shows it. The warning now tells them of the loss in time to do this.
- **A slip can't be mended after its payout,** such as a sale of EGP 2,000 for 20,000.
- **Some weights hold a lot with no warning.** The washers type 850. Against a hidden 950 the two disagree, and against a hidden 845 the halfway weight loses 15.3%.
- **A lapsed deduction comes back unasked.** The mediator deducts EGP 500, changes a ruling so that the loss is normal, and changes it back. The 500 counts again, and the lot is ready to pay out.
- **A lot that the washers take in and never weigh out can only wait or be canceled,** and the sorters are paid nothing either way.

### Smaller things, not counted as bugs
- A loss of 200 kg from 900 reads 22.3% on its lot, and 22.2% on Losses when it's the only lot there.
- A canceled lot still says "The mediator deducted EGP 3,000.00", though nothing was taken.

## 2027-01-08, at ea1f8b0

One small bug, in the search. The code is the same as at the last review, so its two bugs stand, and I didn't try them again. I found none in the money, in who may see or do what, or in what's saved.

### What I tried
- **The built server in a real Chromium,** where the last review used scenes. Double clicks where "Record it anyway" opens under the pointer, at five screen sizes and in both languages. Half-typed forms across a reload, Back and a sign-out. A session that ends under an open warning, an outage of over a minute, and someone moved or disabled with a screen open. Two people correcting one sale, or the terms.
- **Prices and prefilled figures** under seven browser locales, including Egypt's and those with a decimal comma. None was saved as another number.
- **Upgrades:** I built two earlier releases (0cec483 and 9407df7), filled each with 250 random lots, and opened those books in this one. The statuses, weights, balances, report and histories were the same. So were the debts, but for those of zero. Every lot that was ready was then paid out.
- **Accounts:** joining, resetting a password, old, withdrawn and disabled invitations, and two admins removing each other at once. An invitation made while mail was down still came after a restart.
- **The data folder:** a journal cut in half, a second server, and a missing folder with DATA_THERE were each refused at the start. A linked folder worked.
- **Size, with the browser slowed four times:** with 3,000 lots, Lots, Money and Losses each took about 3 s or less. Today took 17 s for a family that had confirmed none of its shares, and a lot with 3,000 notes took 13 s.

### Bugs
**1. A lot isn't found by its own description, if that has a number with a thousands mark after the word for "lot".**
- Input: open a lot described as "شحنة ١٬٥٠٠ كجم", "شحنة 1,500 كجم" or "Big lot 1,500 kg". On Lots, search for exactly that description.
- Right: the lot is listed. NOTES.md says that searching for "Lot 2" is the same as searching for "2", and "1,500" or "١٬٥٠٠" alone does find it.
- Seen: "No results", for all three, and for "lot 1,500". "Big lot 900 kg" is found by its description.

### For the owner to decide
Each follows from a rule in README.md or NOTES.md, and isn't in the last review's list. I tried them, and they could hurt a family.
- **A slip that both families make can't be mended, even before a payout.** If both type 90 for 900, and then weigh 830, the book says for good that sorting lost 91% and washing gained 822.3%. The mediator can settle those losses, but can't rule on the 90.
- **The pellet makers can lower a price that the mediator entered.** They corrected EGP 20,000 to 2,000. The sale and the payout's card then show only the new price, and only the history says that it was changed. The sorters got 800, in place of 8,000.
- **A share that's confirmed by mistake is off the book for good.** After "Yes, all of it", neither the family nor the mediator can mark it as owed again.
- **The pellet makers can shrink their own deduction by reporting a low price.** With EGP 5,000 set against them, they sold everything for 2,000. The payout took 700, and the other 4,300 was dropped.
- **Washers who have the sacks, but haven't weighed them, can be replaced.** They then can't open the lot, even to read their own note that the sacks had come.
- **After 100 sales, the rest can only be written off.** A lot sold in 2 kg bags had 600 kg left that it couldn't sell.
- **Disabling an admin leaves their invitations working.** One who had invited a second address of their own as an admin came back through it. People does list it, as invited.

### Smaller things, not counted as bugs
- If the mediator rules the pellets from 800 to 820 kg while a sale is being typed, the suggested weight becomes 820, and the next press saves that. A withdrawal at the same moment stops the press.
- An Egyptian browser shows a price as ١٢٬٥٠٠٫٠٠, but the form refuses ١٢٬٥٠٠, with a message about decimal places. It takes ١٢,٥٠٠.
- Searching for عائله doesn't find عائلة, though those count as the same in a family's name.
- "Hanna" with a Cyrillic а is accepted beside "Hanna".
- On a small phone, a long buyer's name breaks the label "Buyer" in two in the dialog that withdraws a sale.
