# Paying for Forest Roads

A web page for the manager of a shared logging road. It splits each stretch's bills among the
haulers who use it, and prints statements that follow every load to the mill. It has no server, and
keeps your records in the browser. It's written in Stet, whose pages are experimental and have been
tried mostly in Chromium.

    stet run --watch    # serves it at http://127.0.0.1:8080
    stet test           # runs the tests, and needs Chromium for the page tests
    stet prove          # proves the claims
    stet release        # writes the site to site/dist

## Using it

It opens with an example. "Start your own" gives you an empty road.

- **Road** has the map and the outline. Add haulers, nest stretches outward from the mill, and name
  the cutting site at the far end of each stretch that has one. Choose a stretch to see its split
  and its moves.
- **Costs** are dated bills for fixed upkeep, wear or a bridge upgrade, and say who paid. An upgrade
  can be spread over several periods.
- **Loads** are typed in, or imported from the mill's scale tickets.
- **Statements** has one to print for each hauler, and a summary for the owner. It's also where a
  period is closed or reopened.
- **Accounts** has each hauler's closed statements and payments, what they owe and what's overdue.
  Payments and refunds are recorded there.
- **What if** takes haulers away or opens a site, and shows how everyone's share changes.

The menu at the top right sets the billing cycle and the days to pay, and saves or opens a copy.
Save one now and then, since clearing the browser's data erases the road. Undo goes back 50 changes,
until you reload or another tab changes the road. A notice's Undo takes back just what that notice
reports, and there's none if nothing changed. What's in a form is kept only once it's saved.

The browser has room for about 35,000 loads. If a change can't be saved, a banner says so until one
is. If another tab changes the road meanwhile, this one can't save or undo anything until it's
reloaded, which shows that tab's changes and drops the unsaved ones. A copy from this tab lacks that
tab's changes, and the banner says so.

If what's saved can't be read, the page says so and shows the example. The unreadable text can be
downloaded from that notice, and stays in the menu after later changes.

Roads and copies that were saved earlier still open. An earlier version of the page drops closed
statements' lists of later payments when it saves, and may drop a road's spreads, payments,
statement numbers and Late marks, so reload any tab that's still running one.

## The rules

Each bill is split by itself, among the loads that crossed its stretch in the period of its date. A
spread upgrade is split an installment at a time, each in its own period.

| Kind of bill | It's shared |
|-|-|
| Fixed upkeep | equally among those loads' haulers |
| Wear | by tonnes of timber |
| Bridge upgrade | by the number of loads whose truck weighed more than the bridge's old limit |

The brief left some things open, and this is what was decided.

- A truck that's exactly at the old limit doesn't need the upgrade.
- Odd cents go to whoever lost most in rounding down, and on a tie to the hauler who's listed first.
- A hauler's charge is divided among the loads that count toward that bill: wear by their timber,
  and upkeep or a bridge upgrade evenly.
- A hauler who paid a bill is credited all of it, and still bears their share.
- A period can be closed once it has ended by the device's date, which closes all earlier ones too.
  A change is then refused whole if it edits or deletes a bill, a load or a payment that a closed
  period has billed, reroutes such a load, touches a move whose date is closed, or changes the
  billing cycle. A closed entry's form says so as it opens. The names of the road, its stretches,
  sites and haulers can be corrected, but not the words of a closed bill.
- Only the latest closed period can be reopened. An empty one takes the empty ones just before it
  along, and the warning says so. A period isn't empty if it has or carries a bill, a load or a
  payment, or has numbered statements. Undo covers closing and reopening.
- An open period is worked out again at each change, so close it when you send its statements.
- A move is either a correction or a new route from a date. The stretch's form always asks which. So
  does a drag to another parent, unless the road has no bills, loads or moves at all. Each load
  takes the route of its own date, whenever it's entered, so one that's dated on the day of a move
  takes the new one. A second move on a date replaces the first.
- A correction changes the route that's showing: the stretch's first, or else the move that's in
  force on the period's last day. It reroutes all the loads that took that route, and keeps the
  stretch's other moves.
- The map, the outline and What if's new spur use the road as on the period's last day. The map's
  ribbons are still the timber that really crossed each stretch, so a ribbon may stop short after a
  move. The caption then names the move.
- The map is never taller than the window. If its labels would be too small to read, as on a phone,
  it starts zoomed in at the mill.
- Stretches have one order for all periods, so dragging one can change its place in an earlier
  period's outline, and the order of a statement's lines.
- No change can cut a stretch off from the mill on any day. A stretch can't be deleted while a move
  is of it, or leads to it or from it.
- A bill is refused as a repeat if it has the stretch, amount and invoice number of another, or its
  stretch, amount and date where either has no number. A ticket can be used once in a calendar year.
  Case, spaces, punctuation and leading zeros don't make a number different, so C-7 is #c07. A break
  between digits does, so 1-23 isn't 123.
- Any other bill is queried if it has another's invoice number, or, where either has no number, its
  amount and payer with dates at most 31 days apart. You can save it anyway. An edit isn't queried
  unless it changes the invoice, the amount, the payer or the date.
- An import lists each row that has the date, hauler, site and both weights of a load that was
  entered without a ticket, and leaves it out unless you tick it.
- **Other repeats pass.** That includes a bill under two invoice numbers, one with no number and
  another amount or payer, a load that's typed twice without a ticket, and a row with no ticket that
  repeats another row or a load that has one.
- A change to a record is refused if that record has been changed or deleted since it was opened, as
  in another tab. Starting a new road, or opening a copy, replaces whatever is there, closed or not.
- An import takes one file at a time. A weight such as 77,160 is refused, since it may be in pounds,
  unless the cells are divided by semicolons.
- Each row of an import has to be on one line, and so does its heading. One that runs over more, as
  it does from a ditto mark or a line break in a quoted cell, is a mistake on the line where it
  begins. Nothing is added while there's a mistake, and one that leaves a row's cells unclear hides
  any below it until it's mended.
- A hauler or a stretch can't be deleted while other records, such as payments, depend on it.
- When wear follows the tonnage in What if, half a cent rounds up, and no bill grows past
  $100,000,000. A stretch that carried no timber keeps its bills as they are.
- Money is in dollars and weights are in tonnes. There are eight colors for haulers, which then
  repeat.

### Spread upgrades

- A bridge upgrade is spread over 1 to 60 periods. That's 1 at first, and for those that were saved
  earlier. No other kind of bill is spread, so changing an upgrade's kind ends its spread.
- It has that many equal installments, one for the period of its date and one for each that follows.
  Odd cents go to the earliest. Changing the billing cycle keeps the number.
- It's refused if an installment would be under a cent, or if yearly ones would run past 9999, where
  the calendar ends.
- Each installment is shared among its own period's heavy loads, or else left to the owner. Road,
  Costs, Statements and What if count just that period's, and list it as "2 of 4, of $14,800.00".
- It's one entry, which opens from any of its periods. Once a closed period has billed any of it,
  it can't be edited or deleted. The period menu lists all its periods, and none of them is empty,
  but the page still opens on the period of the latest date that was entered.
- A hauler who paid for it is credited all of it in the period of its date. On the owner's summary,
  the part that's for later installments has a row of its own. Any other installment counts as
  already paid by the owner.
- If it's entered late, its installments in closed periods are marked Late, and each is an
  adjustment. Those in open periods are ordinary charges. A late load shares just its own period's
  installment anew.

### Accounts

- A payment or a refund has a date, an amount and an optional reference. A date after the device's
  is refused. One with another's hauler, direction, amount and date is asked about, unless it's an
  edit that changes none of those.
- A statement has the balance brought forward, the period's payments and refunds, its charges and
  credits, any adjustments, and the balance due. An open period's are marked Draft.
- Under the balance due, it lists the hauler's payments and refunds that are dated after its period
  and were recorded before it closed, or for a draft, so far. What's left after them is the figure
  at its top and on its tab. They still belong to their own period, so the list changes no balance,
  number or overdue amount, and nothing on the owner's summary.
- A closed statement's list stays as it was sent, even if the statement has no number, and though
  its entries can be edited or deleted while their own period is open. When several periods close
  together only the last has the list, and statements that were already closed gain none.
- Closing numbers each statement that has a load, a line or a balance, counting from 1, by period
  and then in the haulers' order. It's issued that day, and due after the road's days to pay. Those
  are 30 at first, and can be set from 0 to 120 for later closings.
- Reopening cancels a period's numbers, which are never reused. Undoing a closing frees them.
- What a hauler owes today is what their closed statements added, less all their payments and plus
  all their refunds. Drafts' charges aren't owed yet.
- Payments and credit balances settle the oldest statement first. What's left of one is overdue from
  the day after it's due, and bringing it forward doesn't put that off.
- A refund is owed from its date, but falls due with the statement that lists it. It doesn't make an
  older statement overdue again.
- Periods that were closed before there were accounts keep their statements as sent, with nothing
  brought forward, no number and no due date. Their balances are brought forward to the next period,
  and what's left of them falls due with the first numbered statement that does so. One that's
  reopened becomes a period like any other.

### Late entries

- A bill, load or payment that's added, imported or redated into a closed period is asked about,
  once for a whole import, and saved as late. It's in the list of its own date, marked Late, and is
  checked for repeats as usual. The closed period keeps its figures on every screen.
- The earliest open period carries it. A late payment is listed with that period's payments.
- For a late bill or load, its own period is worked out again, and what has already been billed is
  taken off, earlier adjustments included. A statement gets an adjustment for each bill whose share
  or credit changes, and lists the hauler's late loads. The owner's summary has everyone's
  adjustments. Road and What if ignore them.
- A hauler's adjustment shows the whole bill, and their part of it in a charge's words, or "none".
  That's their part as that statement knows it, so a later load doesn't change it.
- A late entry can be edited or deleted until the period that carries it closes. It's only asked
  about again if it's redated into another closed period, and it's no longer late if it's redated
  into an open one.
- Reopening a period makes the late entries that are dated in it ordinary ones, and it then carries
  any other unbilled ones.

### What must always hold

- Every share, credit and payment enters a hauler's account exactly once, so their latest balance is
  what it would be had everything been entered on time.
- A closed statement's figures, number and dates never change until it's reopened.
- When a period is closed, each of its numbered statements asks for just what Accounts then says
  that hauler owes, unless a later period closes with it.
- A bill's charges and adjustments, with the owner's, add up to its cost to the cent, once all its
  installments have been billed.
- An upgrade's installments add up to its cost, to the cent.
- A hauler bears part of an installment only if a load of theirs crossed that bridge, over its old
  limit, in that installment's period.
- Undo and Redo never erase what another tab has saved.
- Every line of an import below its heading is blank, added, or reported.

## What's proved

These hold for every road and every set of entries. The claims are in site/src/rules. They all have
these limits.

- They stop at the figures that a screen is given, and don't rule out a panic or cover saving.
- They're about the entries as they are now. A statement that was printed as a draft may be out of
  date.
- **A "change" below doesn't include Undo, Redo, starting a new road, opening a copy or loading the
  example.** Those replace the whole road, so they can reopen a period, remove entries and let a
  statement number be used again. Undo and Redo are only tested.
- Under Bills, Statements and What if, a period has just its own entries, and not its late ones.
  That each screen is given the period without those is only tested.

**Spread upgrades**

- **An upgrade's installments add up to its cost, to the cent,** in any billing cycle. There's one
  for the period of its date and one for each that follows. They differ by a cent at most, none is
  larger than an earlier one, and none is under a cent. No other kind of bill has more than one.
- **A hauler bears part of an installment only if a load of theirs crossed that bridge, over its old
  limit, in that installment's period.** That holds after any adjustments too.
- **A period charges just its own installment.** So where a rule below splits or charges a bill,
  it means that installment. A credit is always for the whole bill.

**Bills**

- **A stretch's charges add up to its cost, to the cent,** and no charge is negative.
- **An unused stretch is left to the owner.** The owner has all of a bill that no load counts
  toward, and none of any other.
- **Nobody pays for a road that their loads never crossed in that period,** or for a bridge upgrade
  unless one of those loads was over the old limit. A load's route is the unbroken chain of
  stretches from its site to the mill, on the load's own date.
- **On any day, every stretch reaches the mill,** and branches as its latest move by then says, or
  else as it did at first.
- **Each share is less than a cent from its exact part,** by the table above. Who gets an odd cent
  is only tested.
- **The figures on the Road cards and in the outline are each payer's own shares, added up.** So the
  rules above hold for those too, and a hauler's card agrees with their statement.

**Statements**

- **Each of the period's bills that a hauler has a part in has just one line,** with that hauler's
  share of it. No other bill has one.
- **A bill that a hauler paid is credited exactly once:** on that hauler's statement, for the period
  of its date, even if it's spread. A bill here is one entry, so a repair that gets past the check
  for repeats is two. In any one billing cycle, each date is in just one period, and a period has
  just the days from its first to its last.
- **The books balance.** Once the haulers have paid a period's charges and had its credits, the
  owner has borne just what was left to them. If a hauler paid for a spread upgrade, the owner has
  also advanced its later installments.
- **A hauler's loads bear every cent of each charge,** and a load's parts add up to its cost. It
  bears nothing of a stretch that it never crossed, or of a bridge upgrade that it didn't need. Each
  part is less than a cent from its exact one.

**Accounts and late entries**

- **Every share, credit and payment enters a hauler's account exactly once.** An account starts at
  nothing. Each statement's lines take it from the balance brought forward to the balance due, which
  is what the next one brings forward. A statement from before there were accounts brings nothing
  forward, but still counts toward later balances. Telling which statements those are is only
  tested.
- **Once every entry has been billed, the balance is what it would be had all been entered on
  time.** It has the installments up to that period, and no later ones.
- **A bill's charges and adjustments, with the owner's, add up to its cost,** to the cent, once
  its last installment has been billed. Each installment's add up to that installment.
- **An adjustment is the bill's share or credit as it's now known, less what has already been
  billed.** A hauler or the owner has one for each earlier bill where that isn't zero, and for no
  other. Its "Your part" counts the loads that had been billed by that statement's period.
- **An entry is marked late just if its date is closed, and the earliest open period carries it.**
  That the forms ask, and apply the mark, is only tested. So are which loads a statement lists as
  late, and which period carries an entry after a reopening.
- **A payment that's dated after today is refused.** That the page gives the device's date is only
  tested, here and for closing.
- **What a hauler owes is what the closed periods have billed them, less their payments and plus
  their refunds.**
- **When a period is closed, each of its numbered statements asks for just what that hauler then
  owes,** unless a later period closes with it. What a draft, an unnumbered statement or one of
  those earlier periods lists under its balance due is only tested.
- **Payments and credit balances settle the oldest statement first, and no cent is overlooked or
  used twice.** Only what's left of a statement is overdue, and only after its due date. Finding a
  hauler's closed statements, with their order, amounts and due dates, is only tested. So is adding
  up the payments that settle them.

**Closed periods**

- **A closed statement keeps its figures, its number and its dates,** through any change that leaves
  its period closed. It has the same bills, loads, shares, payments, adjustments, balances and list
  of later payments. That its figures also stay the same when a hauler is added or deleted is only
  tested, and so is each load's part of a charge.
- **A period stays closed until it's reopened.** Reopening one reopens no other but empty ones, and
  changes only late marks and the reopened statements' numbers and lists of later payments. Telling
  which periods are empty is only tested.
- **Closing is refused if the period hasn't ended,** and closes just the days up to its last. Its
  statements take the next numbers in turn, are issued that day, and are due after the days to pay.
  Which statements get a number, and in what order, is only tested.
- **No change gives out a number that has been used,** even one that has been canceled.
- **A closed period stops a change just if that would alter the bills, loads or payments that it has
  billed, those loads' routes, its moves, its numbers, its lists of later payments or the billing
  cycle.** Which period the refusal names is only tested.

**Repeats**

- **The bills, payments and imported rows that are picked out to ask about are just those that the
  rules above describe.** Whether two numbers are the same or two payments are alike, and that the
  forms do ask, are only tested.

**Changes**

- **An edit, a move or a deletion does what it says, and leaves every other record as it was.** A
  new route leaves the stretch's first route and its other moves alone. The order of the stretches
  after an edit or a move is only tested, and so is which route a correction is applied to.
- **Adding loads leaves the others as they were,** unless one has a new load's id. An import's ids
  are all new, but reading its rows is only tested. That a record from a form has a new id rests on
  its being random.
- **No change undoes what was entered, corrected or deleted since its form was opened,** as in
  another tab. That each form remembers the road as it was then is only tested.
- **If nothing has changed meanwhile, deleting a bill, load or payment is only refused if it's
  closed.** Saving a bill or a hauler, or deleting a hauler or a stretch, is then refused only if
  the bill is closed or a repeat, or the records would disagree. That good loads, payments,
  stretches, moves and closings are accepted is only tested, as is saving after another tab has
  changed other records.

**What if**

- **A scenario keeps the period's loads, less those of the haulers who leave,** and adds just the
  new site's, on the period's last day. The period's bills stay as they were, unless wear follows
  the tonnage.
- **It starts from the figures on the Road cards,** and its new ones are each payer's own shares of
  the imagined bills, split by the rules above. A hauler who leaves pays nothing, and a payer's
  changes on the stretches add up to their whole change.
- **A wear bill that follows the tonnage is scaled to the nearest cent.** That's proved of one bill.
  Applying it to all of them, and the new spur's own bill, are only tested.

One claim is outside the rules: the page's printer opens the browser's print dialog. That the Print
button calls it is tested.

## What's checked as it runs

That the records agree with each other is checked on every change, and whenever they're read.
Nothing that fails that check is used. It's proved that the check passes just the records that agree
(`agree`, in rules/book.stet), and that it catches an exact copy of a bill. It also refuses a late
mark on an open period's entry, a statement number that's repeated or not yet given out, a list of
later payments that's kept for an open period, and a spread that the rules above don't allow.

## What's only tested

- Which other entries count as the same bill, the same ticket or the same name.
- The forms, and when a move is asked about.
- Reading scale tickets, and that no line is lost. That's tried on generated lists with stray
  quotation marks.
- Saving, Undo, each notice's Undo, and two tabs that share a road. That Undo and Redo keep another
  tab's work is tried in generated sessions with failed saves.
- Which periods the menu lists, and which one the page opens on.
- The list of routes on a statement, and downloading a road that can't be read.
- All that's drawn or printed, with its words, its order and the sums that a screen makes itself,
  such as the totals on the owner's summary. Page tests read these back, and compare them with
  answers that were worked out by hand.

rules/plain.tests is a slow, plain model. The statements, each load's parts, the tallies and What if
are compared with it to the cent, on generated roads that have dated moves and spread upgrades.
Moves, imports and changes to a closed period are tried on those roads too.
rules/account_model.tests is a clerk who files each closed period's sheets, and knows nothing of
late marks. Every statement, number, list of later payments and amount owed is compared with theirs,
after each step of generated sessions.

The printout's page breaks, the page's speed and what outlasts a crash were only tried by hand. With
40 stretches, 300 bills and 8,000 loads in one period, saving an edit took about a tenth of a
second, and showing all the statements took two. With 20 moves in that period, a save took a third
of a second. With 33,000 loads and 1,200 bills over four quarters, opening Statements took 0.8
seconds, recording a payment 0.6 and closing a period 1.2. Killing Chromium lost no saved change.
But a book from the page's first version that has over about 19,000 loads is too large to move to
the storage that outlasts a crash, and can still lose its last minute.

On another run at that size, opening Statements took 1.1 seconds with nothing spread, as it did
before there were spreads. It took 1.2 with 20 upgrades over 60 periods each, and 1.9 with 400.

## The code

In site/src, rules/ has no vars or views. store.stet holds the saved book, app.stet has the frame,
and screens/ has the six screens, which are built from map/, statements/, what_if/, forms/ and
parts/.

The page uses Stet's look, data_table, tree_view, zoomable, undo, uploads, icons, dialog, toasts,
tabs, menus and tooltips. It leaves out these parts.

- data_table, on the printed statements alone. They're paper documents with a fixed order and a row
  of totals, which shouldn't be sorted, filtered or paged.
- combobox, since the lists of haulers and stretches are short enough for a select.
- panes, since the screens scroll as a whole, and have nothing to resize.
- shortcuts, since the work is done in forms, where Tab and Enter are enough.
