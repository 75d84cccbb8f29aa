# Export Payment Document Check

This page helps an exporter's clerk find mistakes in a shipment's papers before a bank refuses to pay.

A **letter of credit** is a bank's promise to pay a seller who presents exactly the right papers in time. A
**discrepancy** is any way in which the papers don't meet its terms, even a mistyped word. The clerk can often correct
the paper, but if the goods left late, say, the buyer has to act. An **amendment** is a change to the credit, which the
buyer asks the bank to make. A **waiver** is the buyer's agreement to accept the papers as they are, though the bank may
still refuse to pay.

The clerk enters the credit, the invoice, the packing list, the certificates of insurance and origin, and the bill of
lading, which is the carrier's receipt. The page says who has to act on each finding, and writes the next letter. If all
is well, that's a **cover schedule**, which lists the papers for the bank. There's no server, so each credit stays in
the browser.

## Starting it

You need the Stet language and Node 22.15 or later. Run this in the project's folder, and open the address that it
prints.

    stet run --watch

`stet test` runs the tests, `stet prove` proves the claims, and `stet release` writes the site to site/dist. Stet's
pages are experimental, and this one has been tried only in Chromium.

## An example

The sample is a shipment of lamps with five everyday mistakes. Its dates count from today.

1. Click **Try a sample**. Check opens, and says "Needs amendment". "Late shipment" and "Too much shipped of item 1" are
   the buyer's. "Description of item 1 differs" and "Underinsured" are yours to fix. "Beneficiary differs" is only
   punctuation in the seller's name.
2. Beside "Description of item 1 differs", click **Commercial invoice**. Under Goods, item 1's **Description** ends in
   400K. Replace it with `LED PANEL LIGHT 600X600MM 40W 4000K`, and "✓ Same as the credit" appears below it.
3. Click the **Insurance** tab, and replace the **Insured amount** with `89,727`. "Underinsured" disappears.
4. Click **Letter**. An amendment request asks for two more days to ship, and for 10,800 PCS in place of 10,000.
   **Print** prints that letter alone.
5. Suppose that the buyer has had both changes made. Click **Mark as sent**, **Apply to the credit** and **Amend**.
   Check now says "Ready to present".
6. Click **See the cover schedule**, which draws USD 81,570.00 and lists six documents. Click **Print**.

## What is proved and what is only tested

A proof covers every input, while a test tries some. It's proved that papers get a cover schedule exactly if they
comply, and that every difference in wording gets a finding. It's also proved that a request has every change that the
buyer has to make, and that a presentation with discrepancies leaves none out.

The proofs begin at the saved entries, which they take as true, and end at the findings and what goes into each letter.
They're about calls that don't panic, as a sum too large to hold would. These are only tested:

- Figures, dates, pasted messages and today's date are read correctly.
- Each control does its own job, and entries, ticks and the mark last through a reload or a file.
- Each finding and letter has the right words, including a schedule's numbers of originals and copies.
- A difference in wording is rightly judged harmless or not, which decides whether it may be kept or amended. That
  includes refusing to keep another unit or currency, which the totals depend on.
- A document's quantities are rightly priced, when that's used to tell a typing mistake from a broken limit.

## Checking your own papers

1. On **Credit**, enter its terms. Or start by pasting the bank's SWIFT MT700 message, which fills in the parties,
   amount, dates and ports.
2. On **Earlier shipments**, add what has already been drawn.
3. On **Documents**, enter what each paper says. No button copies from the credit, since that would hide mistakes.
4. On **Check**, choose for each wording that differs whether to correct it, have the credit amended, or *keep* it,
   which is to present it as it is.
5. On **Letter**, print or copy the letter. In place of an amendment, **Ask for a waiver** gives a waiver request for
   the buyer and a presentation with discrepancies for the bank. Tick each one that the buyer waives.
6. On the day that the papers reach the bank, **Mark as presented** stops the countdown. **Start the next shipment**
   closes this one. With discrepancies, first wait for the bank to pay or accept.

The menu saves a credit to a file.

## The rules

Only the items that begin with *Proved* are proved. The defaults follow UCP 600, the banks' common rules, and include 21
days to present and 110% insurance. No trade specialist has reviewed the articles that findings cite.

### Clearing the papers

- *Proved:* papers are cleared for a cover schedule if all of these hold, and never otherwise:
  - The form is filled in and can be read, and the other documents and conditions are ticked.
  - They keep the rules on the deadline, partial shipments, wording and ports.
  - No document is dated after the day of presentation, and there are enough originals and copies.
  - The invoice has a quantity above 0 and adds up, and no earlier shipment has its number.
  - The bill of lading is on board. Unless the credit allows it, it notes no damage and no transshipment (a change of
    ship). Transshipment in containers always passes.
  - Any required insurance is enough, and starts in time.
- *Proved:* changing the name or numbers of a document under "Others" drops its tick, and no other. Ticking or unticking
  a required document changes no document's numbers.
- A dropped tick doesn't come back if the change is undone.

### The deadline

- *Proved:* the deadline is the earlier of the expiry and the allowed period after shipment. Papers are never cleared
  for a later day, or for goods that were shipped late. They're cleared for a past day only if they were marked as
  presented on it.
- A deadline on a weekend or a holiday isn't moved, though UCP 600 may allow that. A weekend gets a warning.
- Unmarked papers are judged as of the latest of today, the planned day and the day of shipment. So a planned day after
  the deadline is the buyer's to amend, even while presenting today would do.
- *Proved:* the list of credits gives the expiry while the shipping date is blank. Otherwise it gives the deadline, and
  no day while the shipping date, the expiry or "Days to present" is missing or can't be read.
- The list says "Not known" if that's for the shipping date or the days, and puts such a credit after those that have a
  day. Presented credits come last, in order of deadline, until sorting by a column mixes them with the rest.

### Partial shipments

- *Proved:* papers are never cleared if the earlier shipments and this invoice together exceed the amount or an item's
  quantity, with its tolerance. Nothing is rounded in that comparison, and no shipment may lack its amount or a
  quantity. However a unit is read, its tolerance is never more than the stated one, or else 5%.
- *Proved:* if partial shipments are prohibited, papers are never cleared after an earlier shipment, or if they fall
  short by more than the tolerance.
- By default the amount may fall 5% short and never go over, and goods that are weighed or measured get 5% either way.
  Stating either side of a tolerance drops the default on both.
- Those goods' units are KG, KILO, KILOGRAM, LB, MT, TON, TONNE, METRIC TON, M, MTR, METER, METRE, YD, YARD, SQM, M2,
  CBM, M3, LITER and LITRE, singular or plural, whatever their capitals, dots, slashes or spaces. Any other is counted
  and has no default tolerance, which a finding then says.
- *Proved:* a shipment can be closed exactly if its papers comply, would have on an earlier day, or have a presentation
  with discrepancies. If they're marked as presented, only that day counts.
- *Proved:* closing carries over the amount and each quantity, exactly once. The next shipment has the same credit and
  none of the papers, choices or ticks. It's unmarked, and starts on the amendment route.

### Wording

- *Proved:* if a required document and the credit both fill in a field, and differ by even one character, a finding has
  both wordings, whatever the clerk has decided. If two documents disagree, at least one has a finding.
- *Proved:* papers are never cleared while a difference is still to correct or amend, or while a price, a quantity, a
  weight or a number of packages differs. Other wording gets through only if the clerk kept those very words, or it's
  judged to differ only in capitals, spacing or punctuation.
- Kept differences show beside the letter, and aren't printed.
- A word that's split or joined, as in HONGKONG or M/T, takes a click to keep, or NOT ABLE would pass for NOTABLE.
- A number never loses or changes its sign, range or inch mark in cleared papers without the clerk's say. So a number's
  marks, as in 1.5, 1/2" or ½', are part of the wording, as are symbols such as % or #. So is a dash before a number,
  even with spaces or brackets between, as in +/- 5%, (-)18 and 5% - 10%.
- These may be kept with a click and a warning, even if harmless punctuation differs too:
  - The spacing beside a number differs, as in 40 W for 40W, or 1201, 12/F for 1201,12/F. NO. 5 for NO.5 can't change
    the number, so needs no click.
  - A hyphen that may be a minus stands between a letter and a digit, as in PO-7731.
  - A dash that may be just a separator stands apart between a word and a number, as in AT - 18 C.
  - Another mark differs that may make or unmake a range, as in M8-M12, 5 ... 10 and 5, -10.
- The page can't tell whether descriptions contradict each other, and clears a kept WHITE on one paper with a kept BLACK
  on another. So a finding on a description warns of each other required document's wording of that item, if it differs
  from both this one and the credit's by more than capitals, spacing or punctuation. Only ports are checked for
  conflicts.

### Ports

- *Proved:* a document's port conflicts with the bill of lading's exactly if the two differ by more than capitals,
  spacing, punctuation, a usual abbreviation, or words only added or only left out. One that repeats the credit's own
  wording is excused, except while a finding on any paper asks the buyer for the bill of lading's port. Each wording of
  that port has its own choice. Where a word ends, and the abbreviations, are only tested.
- *Proved:* neither letter for the bank is written while a required document conflicts, whatever the clerk has chosen.
  So the bank is never told of one port while a paper names another.
- *Proved:* a port that differs from the credit's can be kept exactly if it doesn't conflict.
- Each conflict gets its own finding, for the clerk to correct.
- The page knows no geography. A wrong port that's kept is cleared, so the clerk has to know that it's the credit's or
  within its range. Two names for one port, such as CANTON and GUANGZHOU, conflict. So do CN and CHINA, since it knows
  only the usual abbreviations in trade papers, such as INTL, CO and &.

### What the buyer is asked for

- *Proved:* the buyer's findings are just these, which the clerk can't put right:
  - The credit has expired, or the shipment or the presentation is late.
  - A total is over its limit or falls short by every document's figures. Otherwise it may be a typing mistake.
  - There's a second shipment, a transshipment or a note of damage that the credit prohibits.
  - A wording is to be amended. That takes the clerk's choice, except for a port. A unit, the currency or the
    beneficiary can be amended only to the invoice's wording, and the first two only if there's no earlier shipment.
- *Proved:* even these stay with the clerk:
  - A period or a total stays if it's too large for any credit.
  - A limit or a second shipment stays while the invoice is also listed as an earlier one.
  - A limit or a price stays while the invoice's unit or currency is still to correct, and isn't just another spelling.
- Within those bounds, a price or the beneficiary can be amended. A field is amended to only one wording at a time.
- Amending a unit or the currency converts no figure, which may then be worth less. The finding warns of that, or says
  that an earlier shipment rules it out.
- A saved choice to amend doesn't count while it isn't offered. But a request that was marked as sent still makes the
  change, since the bank may have advised it.

### The amendment request

- *Proved:* there's a request exactly if a finding is the buyer's, the credit and the earlier shipments are complete,
  they and the day to present can be read, and no paper contradicts a total that it would quote.
- *Proved:* it has every change that would be the buyer's on the day that the amendment is due, so it extends any
  deadline that would pass while waiting.
- That wait is seven days, unless "Days to allow for the amendment" says otherwise. That's no part of the check, so text
  there that can't be read gets a complaint and allows no days, but isn't saved and holds nothing up.
- *Proved:* it never asks for an earlier date, a shorter period, or a smaller amount or quantity. A new amount or
  quantity is just the invoiced total of all the shipments, and a new wording is on one of the papers.
- It leaves the tolerance alone, has no price that the findings don't ask for, and gets no wrong total from any one slip
  of the clerk's. It cures all of the buyer's findings with no needless change, though those tests change no unit.
- *Proved:* applying it leaves alone a later date, a longer period, a higher amount or quantity, and a blank latest date
  of shipment, which is no limit at all. It makes each other change, unless two are for one field, and alters nothing
  else. Applying a new price is only tested.
- A new unit brings its own usual tolerance, which may be less. A request to make a counted unit a measured one may also
  ask for what the new 5% would have allowed, such as partial shipments for 98 of 100.

### Waivers and their ticks

- *Proved:* the waiver's letters can be written exactly if that route is chosen, a finding is the buyer's, nothing is
  left to correct or enter, and no unit or currency is to be amended.
- *Proved:* the discrepancies are the buyer's findings on the day of presentation, and the bank's letter lists every way
  in which the papers don't comply. Each is real and listed once. Its dates, totals, limit and wordings come from the
  entries, and a wording names exactly the documents that have it.
- The very same wording on several documents is one discrepancy, if it's the buyer's to amend.
- Each letter is shown and printed by itself. The request is dated today, and the bank's letter on the day of
  presentation.
- *Proved:* a tick counts while its discrepancy's facts, and the invoice's number, currency and total, are as they were
  when it was made. A tick for expiry or late presentation also covers an earlier day.
- The facts are what the letters print. They include the item's description in the credit, a limit's earlier and present
  shares, which documents have a wording, and the day of presentation. With no planned day that's today, so a tick for
  expiry or late presentation stops counting tomorrow, unless the papers are marked as presented.
- *Proved:* the bank's letter says "waived by the applicant" (the buyer) exactly if a tick counts, and otherwise "not
  yet waived". The waiver request lists just the latter, and exists exactly if there are any.
- *Proved:* ticking a discrepancy makes it waived, and unticking takes away every tick that counts for it just then,
  including one for a later day. Neither adds any other tick, or changes anything but the ticks.
- The other ticks stay. One that has stopped counting is kept, and counts again if the facts come back.
- *Proved:* no route or tick alters whether the papers comply, or which changes their findings call for. Papers with
  declared discrepancies never comply.
- The findings' text and the amendment request stay the same too.

### The mark on presented papers

- *Proved:* unmarked papers can be marked exactly while there's a letter for the bank that's dated today. The day that's
  recorded is read from the clock at that click, and marking again doesn't move it.
- If the day has changed since the letter was shown, the click marks nothing and says so, and the page goes on to the
  new day. Otherwise it notices a new day within a minute.
- *Proved:* marked papers are judged as of their day, so the passing of days changes no finding, discrepancy or tick.
  Their status is "Presented" if they comply, and otherwise "Presented with discrepancies".
- *Proved:* marking or unmarking changes nothing but the mark. For a given day of presentation, no mark alters whether
  the papers comply, which changes they call for, or which ticks count.
- The findings and the bank's letter read the same just after marking as just before. Letter opens marked papers on the
  bank's letter, and the waiver request is the other tab.
- *Proved:* an edit to marked papers changes nothing, so that the letter stays the one that went.
- Every form goes through that lock, and can still be read. That includes the credit, the earlier shipments, the choices
  on wording, the bank's name and the payment instructions. The clerk can still tick waivers and start the next
  shipment, and enters any amendment after that.
- "Not presented after all", on Check and on Letter, takes the mark off and asks no question. Only today can be
  recorded, so taking it off on a later day loses its day.
- Marked papers are judged by this release's rules, even if an earlier one marked them. If that leaves something to
  correct, they don't comply, and have no letter and can't be closed until the mark is off and it's corrected.

### Entering and saving

- A date is typed with its month's name, as in 26 Feb 2027 or FEB. 26, 2027, or year first, as in 2027-02-26, and is
  then shown in the first form. It can't be read if it's incomplete or impossible, if its year hasn't four digits, or if
  it's like 02/03/2027, where day and month could be confused. There's no calendar to pick from, since a browser's date
  field hides an incomplete date from the page.
- A figure or a date that can't be read stays in its field until it's corrected or deleted. It stops counting when its
  item or shipment is removed, or its document isn't required. While it counts, the other checks wait for it, and never
  take it for zero or another day.
- *Proved:* something is listed as still to enter exactly if an entry is missing or can't be read. That the list names
  each such entry is only tested.
- *Proved:* the buyer is never asked about a limit whose tolerance can't be read, or about the deadline while the day to
  present can't.
- In a pasted SWIFT message, the first of each field counts. A repeat, as in an amendment pasted below, goes among the
  conditions to check by hand. So does a date that can't be read, which also counts in its field as if it had been
  typed.
- *Proved:* deleting a credit, applying an amendment and closing a shipment each follow a yes to a question. Which
  question is asked is only tested.
- If two tabs change one credit at the same moment, the later save wins.

## Limits

The page covers sea shipments with one invoice and one bill of lading each, and is in English. It sees only what's
entered, so signatures, endorsements and free-text conditions have to be checked by eye, and the bank has the last word.

- Capitals and punctuation that carry meaning are shown, but need no click, as with GRADE A- for GRADE A, 5 MW for 5 mW,
  and S, XL for S-XL.
- A bill of lading may repeat ANY PORT IN CHINA, and name no real port. Its originals in hand aren't compared with the
  number that it says were issued, if the credit gives a number.
- There's no way to say that a credit excludes article 20(c), so transshipment in containers never gets a finding.
- An earlier shipment that's entered twice counts twice, with no warning. An invoice's number is recognized among the
  earlier shipments only as it's spelled, so BW 1152 isn't BW-1152.
- A request may ask for an expiry on the day of shipment, unless "Day you'll present" is set, and repeats a mistyped
  year with no warning. If partial shipments are prohibited, a lower price can make it ask for them too.
- A shipment can be closed before it has gone. An excess that was waived comes back with each later shipment.
- A price has at most four decimals, an amount two and a tolerance none. Each line of an invoice is rounded before
  they're added. PC for PCS, SET for SETS and MTS for MT can't be kept.
- Pasting a SWIFT message also ticks documents, by single words, and can get them wrong: INSURANCE TO BE COVERED BY
  APPLICANT requires an insurance certificate, and CERTIFICATES OF ORIGIN is missed. A field that's only partly
  understood still fills in the form, as with 43P PERMITTED, a period in words, or an MT710's reference. Check them all.
- A blank credit's own file is refused.

## The code

In site/src, desk.stet has the saved state, navigation.stet the address, and views/ the screens.

rules/ has the rules, with no vars or views. Start at examination.stet, whose `Cleared` is the only thing that a cover
schedule can be written from, as `Declared` in waivers.stet is for the waiver's letters. For wording, go from
differences.stet to wording.stet and choices.stet.

rules/specs states the rules a second time, for the proofs, starting at compliance.stet. A rule has to change in both,
and the two must never be merged.

The page uses Stet's look, data_table, tabs, dialog, menus, toasts, uploads and icons. It leaves out these parts:

- **diff_view** draws prose as one merged redline. A clerk has to read each paper's wording whole, so they're drawn on
  two labeled lines.
- **combobox** would tempt the clerk away from the paper's spelling.
- **panes, shortcuts and tooltips** aren't needed, since the side column needs no resizing, and hints are always in
  view.
