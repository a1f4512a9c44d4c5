# Reviews

## January 9, 2027, of 41cc5d2

I read the code, and drove the built page in Chromium. On eight generated roads with moves, spread
upgrades, late entries, closings and a reopening, I compared the cards and the balances with a model
of my own, and checked that closed sheets kept every word. All 320 comparisons agreed. I also tried
odd amounts, spreads and imports, four other languages, double clicks, two tabs, full storage, a
copy that was cut short, starting over and undoing that, the print styles and a phone's width. With
30,000 loads, bills of $100,000,000, five years of months or a road 200 stretches deep, the slowest
step took about 3 seconds. I didn't try a crash, or another browser.

### Bugs

**1. After a failed save, Undo erases what another tab has saved.**

Open the example in two tabs, on January 9, 2027.

1. In tab A, import more than the browser has room for. I used 50,000 rows of
   `2026-11-05,Alder & Sons,Heron Flats,26,41,N`, with tickets N from 10000. The banner says that
   the changes couldn't be saved.
2. In tab B, close Jul–Sep 2026, and record a payment of $2,069.24 from Alder. Both are saved.
3. In tab A, press Undo.

*The right answer:* the payment and the closing stay. README.md says that Undo ends once another tab
changes the road, and that a closed statement never changes until it's reopened. Undo does end, if
A's save succeeded.

*What it did:* it saved the road as it was before step 1. The payment and statements 1 to 3 are
gone, Jul–Sep is open, and numbering starts at 1 again. A's banner goes away, and neither tab warns.
B's Undo is disabled, and a reload brings nothing back.

**2. Ditto marks in a column that an import doesn't use make it drop loads without a word.**

On the example, put this in Import. It's the same with tabs between the cells.

    date,hauler,site,timber,gross,ticket,species
    2026-11-01,Alder & Sons,Heron Flats,26,41,9001,Spruce
    2026-11-02,Alder & Sons,Heron Flats,26,41,9002,"
    2026-11-03,Alder & Sons,Heron Flats,26,41,9003,"

*The right answer:* three loads, or else a mistake or a warning that names the line. Strict CSV does
allow reading the last row as part of a quoted cell. But the box is for pasted rows, and a load
that's left out shifts its share onto the other haulers.

*What it did:* it listed no mistake or warning, offered "Add 2 loads", and never added ticket 9003.
Of five rows with four ditto marks, it added three. The count on the button is the only sign. This
should be rare, since it needs marks that haven't been escaped.

### For the owner to decide

These follow README.md or aren't ruled out by it, but each could hurt. I saw each one.

- **A repair is credited twice if its invoice number gains a prefix.** Enter Culvert replacement
  again, with the same stretch, date, amount and payer, as INV-2659 in place of 2659. Nothing is
  asked, and Alder is credited $4,900.00 for a repair of $2,450.00.
- **A load that's already entered can be imported again** if the column is headed "ticket no" in
  place of "ticket". The only warning is that a load without a ticket can't be checked.
- **A spread upgrade is frozen once its first period closes.** Its later installments can't be
  changed or ended without reopening every period back to the first, though the ticket has it edited
  from any of its periods. Nor can a bill be negative, to correct it.
- **Two different statements can have one number.** Close Oct–Dec, open a copy from before that,
  and close it again. Numbers 1 to 7 are given out twice, and nothing warns of it.
- **A mistyped year is numbered through every period since.** With a payment dated 2006 in place of
  2026, the first closing numbers 82 statements without asking. An import also takes the year 0026,
  which the forms refuse.
- **Another tab can change the date in an open form,** if it hasn't been typed in. Open Add a cost,
  and have another tab add January's first load. December 31 becomes January 9, in another period.
- **The page's previous version drops a spread without a word.** Given a copy with Steel girders
  over 4 periods, it charges all $14,800.00 to Oct–Dec, and saves it so.

## January 9, 2027, second review, of cde2d50

The code is as it was at the first review, so I looked where that didn't. In Chromium I killed the
browser just after saves, printed to PDF in dark mode and with long names, dragged stretches, and
tried Back and Escape in forms, searching and selecting rows, What if's fields, ten locales with
their time zones, more odd imports, and working on after a failed save. About 11,000 random clicks
and entries in two tabs, from the example and from an empty road, caused no panic. With 150
stretches, 80 moves, 25 haulers, 1,500 bills and 25,000 loads over 36 months, the slowest step took
about 4 seconds. I saw no wrong figure, but built no model of my own, and tried no other browser.

### Bug

**Undo on the "Opened" notice takes back an earlier change, if the copy matches the road.**

On the example, on January 9, 2027:

1. Under Statements, close Oct–Dec 2026. Statements 1 to 7 are issued.
2. Choose Save a copy. Then choose Open a copy, and open that file, as one might to check a backup.
3. The notice says "Opened Kettle Creek Road." Press its Undo.

*The right answer:* the road is as it was before the copy was opened, with both periods closed. The
button is offered for the opening, and a closed statement never changes until it's reopened.

*What it did:* it undid step 1, and saved that. Both periods are open, the statements are drafts,
and their numbers are free again. With a payment of $2,069.24 as step 1, the payment is removed.
Nothing says what was undone. Redo or the copy brings it back if it's noticed, but a reload ends
Redo. Loading the example twice does the same: the second notice's Undo takes back the first.

### For the owner to decide

These follow README.md or aren't ruled out by it, but each could hurt. I saw each one.

- **A statement asks again for money that was paid before it was issued.** Close Jul–Sep, record
  Alder's $2,069.24 on January 5, and close Oct–Dec on January 9. Statement 4, issued that day, says
  to pay $5,437.81 and doesn't mention the payment. Accounts says that Alder owes $3,368.57.
- **A move can't be dated until the stretch's loads are in,** so a hauler can pay for a road that
  they never crossed. Give Burnt Spur the site Block 20, and have it branch from South Fork, meaning
  from November 16. No date is asked for. Then import Dunmore's load of October 5 from there, 35 t
  and 50 t loaded. It takes the new route, and Dunmore's draft is $3,887.67. With the import first
  and the move dated, it's $5,102.42.
- **After a failed save, a tab stops saving once another tab has saved, even when there's room.**
  Fill the storage by importing 48,827 of the first review's rows. Import 20 more in tab A, which
  can't be saved. In tab B, close Jul–Sep and record a payment. Deleting 75 loads in A then saves
  nothing, though 25 are enough if B has done nothing. A's banner says only to save a copy. That
  copy lacks B's payment and closing, and nothing says so.
- **A large road from the page's first version loses saved work in a crash,** as README.md warns.
  With 25,000 loads, killing Chromium lost two payments that had been saved about 6 and 15 seconds
  before. The page says nothing, before or after. The other roads that I tried lost nothing.
