# Paying for Forest Roads

This is a web page for the manager of a logging road that several haulers share. You enter the
road's bills and each hauler's loads, and it splits every bill among those who used that stretch. It
then prints a statement for each hauler that follows every load to the mill, and keeps track of what
they've paid. There's no server, so your records stay in your browser.

To start it, install Stet, run `stet run --watch` in this folder, and open http://127.0.0.1:8080.
Stet's pages are experimental, and this one has only been tried in Chromium.

## Bill a period

The page opens on an example, Kettle Creek Road, which four haulers share. These steps bill them for
July to September 2026.

1. **Add a bill.** Under Costs, press "Add a cost". Enter Spot gravel on Mill Road, dated September
   20, 2026, for $900. Its kind is Wear, and it was already paid by Alder & Sons. When you save it,
   the page turns to Jul–Sep 2026, which now has 7 bills, for $10,075.00 in all.

2. **Import some loads.** Under Loads, press Import, paste these rows and press "Add 3 loads". The
   weights are in tonnes. The period now has 56 loads, with 1,716.8 t of timber.

       date,hauler,site,timber,gross,ticket
       2026-09-25,Alder & Sons,Heron Flats,26,41,5001
       2026-09-28,Dunmore Timber,Fern Gully,17,28,5002
       2026-09-29,Dunmore Timber,Fern Gully,18,29,5003

3. **Close the period.** Under Statements, press "Close the period". That fixes its figures, and
   gives each statement a number and a due date. Boreal's credit is for a repair in the example.

   | Statement | Hauler | Charged | Credited | To pay |
   |-|-|-|-|-|
   | 1 | Alder & Sons | $2,213.18 | $900.00 | $1,313.18 |
   | 2 | Boreal Freight | $3,168.80 | $780.00 | $2,388.80 |
   | 3 | Cedar Line | $2,223.56 | $0.00 | $2,223.56 |
   | 4 | Dunmore Timber | $2,469.46 | $0.00 | $2,469.46 |

4. **Print a statement.** Alder's is showing, so press Print. Alder hauled 544.8 of the 1,716.8 t
   that crossed Mill Road, so they're charged $285.60 of the gravel, and credited the $900.00 that
   they paid for it. To print everyone's, with a summary for the owner, choose "All together".

5. **Record a payment.** Under Accounts, press "Record a payment", and save $1,313.18 from Alder &
   Sons. Alder now owes $0.00, and the others still owe what their statements ask.

## Use it for your own road

"Start your own" gives you an empty road. Under **Road**, add the haulers, nest the stretches
outward from the mill, and name the cutting site at the far end of each stretch that has one. Choose
a stretch there to see how its bills are split, and its moves. Loads can be typed in as well as
imported. **What if** takes haulers away or opens a site, and shows how everyone's share changes.

The menu at the top right sets the billing cycle and the days to pay, and saves or opens a copy.
Save a copy now and then, since clearing the browser's data erases the road.

## What must always hold

The first three come from SPEC.md.

1. **Each stretch's charges add up to its cost, to the cent, and an unused stretch is left to the
   owner.** An upgrade's installments add up to its cost too. So do a bill's charges and
   adjustments, with the owner's, once all its installments have been billed.
2. **Nobody pays for a road that their loads never crossed in that period.** Nor do they bear any of
   a bridge upgrade's installment unless one of those loads was over the old limit.
3. **A repair that a hauler paid for is credited exactly once.** Every share and payment enters
   their account exactly once too, so their latest balance is what it would be had everything been
   entered on time.
4. A closed statement's figures, number and dates never change until it's reopened.
5. When a period is closed, each of its numbered statements asks for just what Accounts then says
   that hauler owes, unless a later period closes with it.
6. Undo and Redo never erase what another tab has saved.
7. Every line of an import below its heading is blank, added, or reported.

## The other rules

### Sharing a bill

Each bill is split by itself, among the loads that crossed its stretch in the period of its date.

| Kind of bill | It's shared |
|-|-|
| Fixed upkeep | equally among those loads' haulers |
| Wear | by tonnes of timber |
| Bridge upgrade | by the number of loads whose truck weighed more than the bridge's old limit |

- A truck that's exactly at the old limit doesn't need the upgrade.
- Odd cents go to whoever lost most in rounding down, and on a tie to the hauler who's listed first.
- A hauler's charge is divided among the loads that count toward that bill: wear by their timber,
  and upkeep or a bridge upgrade evenly.
- A hauler who paid a bill is credited all of it in the period of its date, even if it's spread, and
  still bears their share.
- When wear follows the tonnage in What if, half a cent rounds up, and no bill grows past
  $100,000,000. A stretch that carried no timber keeps its bills as they are.

### Spread upgrades

- A bridge upgrade is spread over 1 to 60 periods. That's 1 at first, and for those that were saved
  earlier. No other kind of bill is spread, so changing an upgrade's kind ends its spread.
- It has that many equal installments, one for the period of its date and one for each that follows.
  Odd cents go to the earliest. Changing the billing cycle keeps the number.
- It's refused if an installment would be under a cent, or if yearly ones would run past 9999, where
  the calendar ends.
- Each installment is shared among its own period's heavy loads, or else left to the owner. Road,
  Costs, Statements and What if count just that period's, and list it as "2 of 4, of $14,800.00".
- It's one entry, which opens from any of its periods. The period menu lists them all, but the page
  still opens on the period of the latest date that was entered.
- If a hauler paid for it, the owner's summary has a row for the part of their credit that's for
  later installments. Any other installment counts as already paid by the owner.

### The road and its moves

- A move is either a correction or a new route from a date. The stretch's form always asks which. So
  does a drag to another parent, unless the road has no bills, loads or moves at all.
- Each load takes the route of its own date, whenever it's entered, so one that's dated on the day
  of a move takes the new one. A second move on a date replaces the first.
- A correction changes the route that's showing: the stretch's first, or else the move that's in
  force on the period's last day. It reroutes all the loads that took that route, and keeps the
  stretch's other moves.
- No change can cut a stretch off from the mill on any day.
- A hauler or a stretch can't be deleted while other records depend on it, such as a payment, or a
  move that's of the stretch or leads to it or from it.
- The map, the outline and What if's new spur use the road as on the period's last day. The map's
  ribbons are still the timber that really crossed each stretch, so a ribbon may stop short after a
  move. The caption then names the move.
- The map is never taller than the window. If its labels would be too small to read, as on a phone,
  it starts zoomed in at the mill. There are eight colors for haulers, which then repeat.
- Stretches have one order for all periods, so dragging one can change its place in an earlier
  period's outline, and the order of a statement's lines.

### Repeats and imports

- A bill is refused as a repeat if it has the stretch, amount and invoice number of another, or its
  stretch, amount and date where either has no number. A ticket can be used once in a calendar year.
  Case, spaces, punctuation and leading zeros don't make a number different, so C-7 is #c07. A break
  between digits does, so 1-23 isn't 123.
- Any other bill is queried if it has another's invoice number, or, where either has no number, its
  amount and payer with dates at most 31 days apart. A payment or a refund is queried if it has
  another's hauler, direction, amount and date. You can save either anyway, and an edit that changes
  none of those details isn't queried.
- An import lists each row that has the date, hauler, site and both weights of a load that was
  entered without a ticket, and leaves it out unless you tick it.
- An import takes one file at a time. A weight such as 77,160 is refused, since it may be in pounds,
  unless the cells are divided by semicolons.
- Each row of an import has to be on one line, and so does its heading. One that runs over more, as
  it does from a ditto mark or a line break in a quoted cell, is a mistake on the line where it
  begins. Nothing is added while there's a mistake, and one that leaves a row's cells unclear hides
  any below it until it's mended.

### Closing and reopening

- An open period's statements are marked Draft, and are worked out again at each change. So close it
  when you send them.
- A period can be closed once it has ended by the device's date, which closes all earlier ones too.
- Closing numbers each statement that has a load, a line or a balance, counting from 1, by period
  and then in the haulers' order. It's issued that day, and due after the road's days to pay. Those
  are 30 at first, and can be set from 0 to 120 for later closings.
- A change is refused whole if it edits or deletes a bill, a load or a payment that a closed period
  has billed any of, reroutes such a load, touches a move whose date is closed, or changes the
  billing cycle while a period is closed. A closed entry's form says so as it opens. The names of
  the road, its stretches, sites and haulers can be corrected, but not the words of a closed bill.
- Only the latest closed period can be reopened. An empty one takes the empty ones just before it
  along, and the warning says so. A period isn't empty if it has or carries a bill, an installment,
  a load or a payment, or has numbered statements.
- Reopening cancels a period's numbers, which are never reused. Undo covers closing and reopening,
  and undoing a closing frees its numbers.

### Statements and accounts

- A payment or a refund has a date, an amount and an optional reference. A date after the device's
  is refused.
- A statement has the balance brought forward, the period's payments and refunds, its charges and
  credits, any adjustments, and the balance due.
- Under the balance due, it lists the hauler's payments and refunds that are dated after its period
  and were recorded before it closed, or for a draft, so far. What's left after them is the figure
  at its top and on its tab. They still belong to their own period, so the list changes no balance,
  number or overdue amount, and nothing on the owner's summary.
- A closed statement's list stays as it was sent, even if the statement has no number, and though
  its entries can be edited or deleted while their own period is open. When several periods close
  together only the last has the list, and statements that were already closed gain none.
- What a hauler owes today is what their closed statements added, less all their payments and plus
  all their refunds. Drafts' charges aren't owed yet.
- Payments and credit balances settle the oldest statement first. What's left of one is overdue from
  the day after it's due, and bringing it forward doesn't put that off.
- A refund is owed from its date, but falls due with the statement that lists it. It doesn't make an
  older statement overdue again.
- A period that was closed before there were accounts keeps its statements as they were sent. They
  stand alone, with nothing brought forward, no number and no due date, as do an empty period's if
  it's closed before any number is given. Their balances are brought forward to the next period, and
  what's left of them falls due with the first numbered statement that does so. One that's reopened
  becomes a period like any other.

### Late entries

- A bill, load or payment that's added, imported or redated into a closed period is asked about,
  once for a whole import, and saved as late. It's in the list of its own date, marked Late, and is
  checked for repeats as usual. The closed period keeps its figures on every screen.
- The earliest open period carries it. A late payment is listed with that period's payments.
- For a late bill or load, its own period is worked out again, and what has already been billed is
  taken off, earlier adjustments included. A statement gets an adjustment for each bill whose share
  or credit changes, and lists the hauler's late loads. The owner's summary has everyone's
  adjustments. Road and What if ignore them.
- A late upgrade's installments in closed periods are marked Late, and each is an adjustment. Those
  in open periods are ordinary charges. A late load shares just its own period's installment anew.
- A hauler's adjustment shows the whole bill, and their part of it in a charge's words, or "none".
  That's their part as that statement knows it, so a later load doesn't change it.
- A late entry can be edited or deleted until the period that carries it closes. It's only asked
  about again if it's redated into another closed period, and it's no longer late if it's redated
  into an open one.
- Reopening a period makes the late entries that are dated in it ordinary ones, and it then carries
  any other unbilled ones.

### Saving, Undo and other tabs

- What's in a form is kept only once it's saved. A change to a record is refused if that record has
  been changed or deleted since it was opened, as in another tab.
- Starting a new road, or opening a copy, replaces whatever is there, closed or not.
- Undo goes back 50 changes, until you reload or another tab changes the road. A notice's Undo takes
  back just what that notice reports, and there's none if nothing changed.
- If a change can't be saved, a banner says so until one is. If another tab changes the road
  meanwhile, this one can't save or undo anything until it's reloaded, which shows that tab's
  changes and drops the unsaved ones. A copy from this tab lacks that tab's changes, and the banner
  says so.
- If what's saved can't be read, the page says so and shows the example. The unreadable text can be
  downloaded from that notice, and stays in the menu after later changes.
- Roads and copies that earlier versions of the page saved still open.

## Known limits

- Money is in dollars, and weights are in tonnes.
- **Some repeats pass, and a repair is then credited twice.** That includes a bill under two invoice
  numbers, even 2659 and INV-2659, and one with no number and another amount or payer.
- A load passes if it's typed twice without a ticket. So does a row with no ticket that repeats
  another row or a load that has one.
- An import ignores a column that's headed "ticket no" in place of "ticket". It then only warns that
  loads without a ticket can't be checked, so it can add the same loads again.
- Once a spread upgrade's first period is closed, changing or ending its later installments means
  reopening every period back to that one. A bill can't be negative, so none can correct it.
- Two statements can get one number if you open a copy from before a closing, and close again.
  Nothing warns of that.
- A mistyped year isn't queried. With a payment dated 2006 for 2026, the first closing numbers a
  statement for every period since. An import even takes the year 0026, which the forms refuse.
- If you haven't typed in an open form's date, another tab's entry can move it to another period.
- An earlier version of the page drops closed statements' lists of later payments when it saves, and
  may drop spreads, payments, numbers and Late marks. So reload any tab that's still running one.
- A road from the page's first version that has over about 19,000 loads is too large to move to the
  storage that outlasts a crash. It can lose its last minute of changes, and the page doesn't warn.

### How much fits

Chromium gives the page about 5.2 million characters, and the whole road is one text. A load takes
about 130 of them, a bill 160, a payment 125 and a numbered statement 105. Longer tickets and
descriptions take more, and a late entry takes 26 more. Any unreadable road that has been set aside
uses the same room. These were measured with 40 stretches, 8 haulers and five-digit tickets.

| The road also has | Loads that fit |
|-|-|
| nothing else | 40,500 |
| 1,200 bills and 1,000 payments | 38,000 |
| those, and every load was entered late | 31,500 |

With 30,000 loads, 1,200 bills and 1,000 payments over four quarters, saving a change took up to a
second, and so did opening Statements. Closing all four took two, and showing every statement three.

## What's proved

Rules 1 to 5 under "What must always hold" are proved, and so is the list below. They hold for every
road and every set of entries, and their claims are in site/src/rules. The proofs have these limits,
and "What's only tested" names the jobs around them that they leave out.

- They stop at the figures that a screen is given, and don't rule out a panic or cover saving.
- They're about the entries as they are now, so a printed draft may be out of date. A repair is one
  entry, so one that gets past the check for repeats is two.
- **A "change" doesn't include Undo, Redo, starting a new road, opening a copy or loading the
  example.** Those replace the whole road, so they can reopen a period, remove entries and let a
  statement number be used again.
- A period's shares, statements and What if have just its own entries, and not its late ones. There
  a bill means that period's installment, though a credit is always for the whole bill.

**Bills**

- Each share is less than a cent from its exact part, and none is negative. The owner has all of a
  bill that no load counts toward, and none of any other.
- A bill has an installment for the period of its date and for each that follows, in any billing
  cycle. They differ by a cent at most, none is larger than an earlier one, and none is under a
  cent. Only an upgrade has more than one, and each period charges just its own.
- Rule 2 holds after adjustments too, for an upgrade. Each installment's charges and adjustments add
  up to that installment.
- On any day, every stretch reaches the mill, and branches as its latest move by then says, or else
  as it did at first. A load's route is the unbroken chain from its site to the mill, on its date.
- In any one cycle, each date is in just one period, which has just the days from its first to its
  last.
- The Road cards and the outline have each payer's own shares, added up, and a hauler's card agrees
  with their statement.

**Statements and accounts**

- Each of the period's bills that a hauler has a part in has just one line, with their share, and no
  other bill has one. A credit is on the payer's statement for the period of the bill's date.
- A hauler's loads bear every cent of each charge, each to within a cent of its exact part, and a
  load's parts add up to its cost. It bears nothing of a stretch that it never crossed, or of an
  upgrade that it didn't need.
- Once the haulers have paid a period's charges and had its credits, the owner has borne just what
  was left to them, and has advanced the later installments of any upgrade that a hauler paid for.
- An account starts at nothing, and each statement's lines take it from the balance brought forward
  to the balance due, which the next brings forward. One that stands alone still counts toward later
  balances. Rule 3's latest balance is one by which every entry has been billed. It has the
  installments up to its period, and no later ones.
- A hauler or the owner has an adjustment for just those earlier bills whose share or credit, as
  it's now known, differs from what has been billed. It's that difference, and its "Your part"
  counts the loads that had been billed by then.
- An entry is marked late just if its date is closed, and the earliest open period carries it.
- What a hauler owes is what the closed periods have billed, less payments and plus refunds. The
  oldest statement is settled first, and no cent is overlooked or used twice. Only what's left of a
  statement is overdue, and only after its due date.
- A payment that's dated after today is refused.
- The bills, payments and imported rows that are picked out to ask about are just those that
  "Repeats and imports" describes.

**Closed periods**

- Rule 4 covers a statement's bills, loads, shares, payments, adjustments, balances and list of
  later payments, through any change that leaves its period closed and adds or deletes no hauler.
  Its number, dates and list are kept even then.
- A period stays closed until it's reopened. That reopens no other but empty ones, and changes only
  late marks and the reopened statements' numbers and lists.
- Closing is refused if the period hasn't ended, and closes just the days up to its last. Its
  statements take the next numbers in turn, are issued that day, and are due after the days to pay.
  No change gives out a number that has been used, even a canceled one.
- A closed period stops a change just if that would alter the bills, loads or payments that it has
  billed, those loads' routes, its moves, its numbers, its lists or the billing cycle.

**Changes**

- An edit, a move or a deletion does what it says, and leaves every other record as it was. A new
  route leaves the stretch's first route and its other moves alone.
- Adding loads leaves the others as they were, unless one has a new load's id. An import's ids are
  all new. That a record from a form has a new id rests on its being random.
- No change undoes what was entered, corrected or deleted since its form was opened.
- If nothing has changed meanwhile, deleting a bill, load or payment is only refused if it's closed.
  Saving a bill or a hauler, or deleting a hauler or a stretch, is then refused only if the bill is
  closed or a repeat, or the records would disagree.

**What if**

- A scenario keeps the period's loads, less those of the haulers who leave, and adds just the new
  site's, on the period's last day. The bills stay as they were, unless wear follows the tonnage.
  Scaling one wear bill is right to the nearest cent.
- It starts from the figures on the Road cards, and its new ones are each payer's own shares of the
  imagined bills. A hauler who leaves pays nothing, and a payer's changes on the stretches add up to
  their whole change.

One claim is outside the rules: the page's printer opens the browser's print dialog.

## What's checked as it runs

That the records agree with each other is checked on every change, and whenever they're read.
Nothing that fails that check is used. It's proved that the check passes just the records that agree
(`agree`, in rules/book.stet), and that it catches an exact copy of a bill. It also refuses a late
mark on an open period's entry, a statement number that's repeated or not yet given out, a list of
later payments that's kept for an open period, and a spread that the rules above don't allow.

## What's only tested

- **Rules 6 and 7.** They're tried in generated sessions with failed saves, and on generated lists
  with stray quotation marks.
- **Saving:** all of it, with Undo, Redo, each notice's Undo, two tabs that share a road, and
  downloading a road that can't be read.
- **All that's drawn or printed,** with its words, its order and the sums that a screen makes
  itself, such as the owner's totals. That includes a statement's routes and late loads, the Print
  button, which periods the menu lists, and which one the page opens on.
- **What the page gives the rules:** a period without its late entries, the device's date, and the
  road as it was when a form opened.
- **The forms:** that they ask about moves, repeats and late entries, and apply the late mark.
- **Bills:** who gets an odd cent.
- **Accounts:** which statements stand alone, finding a hauler's closed statements with their order,
  amounts and due dates, and adding up the payments that settle them.
- **Later payments:** which are listed on a draft, on a statement with no number, or on one whose
  period closed together with a later one.
- **Closing:** which statements get a number and in what order, which period a refusal names, that
  closed figures stay when a hauler is added or deleted, and that each load's part of a charge does.
- **Reopening:** which periods are empty, and which then carries a late entry.
- **Repeats and imports:** whether two bills, numbers, tickets, payments or names count as the same,
  and reading an import's rows.
- **Moves:** the stretches' order after an edit or a move, and which route a correction applies to.
- **Accepting a change:** that good loads, payments, stretches, moves and closings are accepted, and
  that a form saves after another tab has changed other records.
- **What if:** scaling all the wear bills together, and the new spur's own bill.

Page tests read the screens back, and compare them with answers that were worked out by hand.
rules/plain.tests is a slow, plain model. The statements, each load's parts, the tallies and What if
are compared with it to the cent, on generated roads that have dated moves and spread upgrades.
Moves, imports and changes to a closed period are tried on those roads too.
rules/account_model.tests is a clerk who files each closed period's sheets, and knows nothing of
late marks. Every statement, number, list of later payments and amount owed is compared with theirs,
after each step of generated sessions.

The printout's page breaks, the page's speed, how much fits and what outlasts a crash were only
tried by hand. Killing Chromium lost no saved change, but for the large first-version road above.

## The code

    stet test           # runs the tests, and needs Chromium for the page tests
    stet prove          # proves the claims
    stet release        # writes the site to site/dist

In site/src, rules/ has no vars or views. store.stet gives the screens the book and makes changes to
it, and state/ has saving, Undo and what's showing. app.stet has the frame, and screens/ has the six
screens, which are built from map/, statements/, what_if/, forms/ and parts/. The tests share
helpers.tests and rules/steps.tests, and readme.tests takes the steps under "Bill a period".

The page uses Stet's look, data_table, tree_view, zoomable, undo, uploads, icons, dialog, toasts,
tabs, menus and tooltips. It leaves out these parts.

- data_table, on the printed statements alone. They're paper documents with a fixed order and a row
  of totals, which shouldn't be sorted, filtered or paged.
- combobox, since the lists of haulers and stretches are short enough for a select.
- panes, since the screens scroll as a whole, and have nothing to resize.
- shortcuts, since the work is done in forms, where Tab and Enter are enough.
