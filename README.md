# Export Payment Document Check

A page that compares an exporter's invoice, packing list, bill of lading, insurance certificate and
certificate of origin with a letter of credit. It separates what the clerk can fix from what the
buyer has to amend, and ends in a cover schedule for the bank or an amendment request for the buyer.
Or the papers go as they are, with their discrepancies declared, and the buyer is asked to waive them.
It has no server, and keeps each credit in the browser.

It's written in Stet, whose pages are experimental. It has been tried only in Chromium.

    stet run --watch    # serves it locally
    stet test           # runs the tests
    stet prove          # proves the claims
    stet release        # writes the site to site/dist

## Using it

**Try a sample** opens a shipment with five everyday mistakes. For your own:

1. **Credit.** Enter its terms, or paste its SWIFT MT700 to fill in the parties, amount, dates and ports.
2. **Earlier shipments.** Add what has already been drawn.
3. **Documents.** Enter what each paper says. There's no button that copies from the credit, since
   that would hide the very mistakes that you're looking for.
4. **Check.** Read the findings. Where wording differs, choose whether to correct the document, ask
   for an amendment or, if a bank might accept it, present it as it is.
5. **Letter.** Print or copy it. Afterward, apply the amendment to the credit, or start the next shipment.

While the papers need an amendment, Letter also offers **Ask for a waiver**. That gives a waiver request for
the buyer and a presentation with discrepancies for the bank. Tick each discrepancy that the buyer waives, and
start the next shipment once the bank has paid or accepted the documents. The bank may refuse even after a waiver.

On the day that the papers reach the bank, choose **Mark as presented** beside the bank's letter. The countdown
stops, and the findings and that letter stay as they were. You can still tick what the buyer waives, and start the
next shipment. To change anything else, first choose **Not presented after all**.

The menu saves a credit to a file, as a backup or for a colleague.

## The rules that it keeps

The proofs begin at the saved entries, which they take as true, and end at the findings and what goes into each
letter. They're about calls that don't panic, as a sum too large to hold would. Unless a rule below says more, these
parts of every rule are **only tested:**

- Reading a figure, a date, a SWIFT message or today's date.
- The screen: that each field, checkbox and button does its own job, and that entries, ticks and the mark last
  through a reload or a file.
- The words of each finding and letter, including the numbers of originals and copies on a schedule.
- Judging how harmless a difference in wording is, and so whether it may be kept or amended. That includes refusing
  to keep another unit or currency, which the totals depend on.
- What a document's quantities come to in money, when that's used to tell a typing mistake from a broken limit.

So is anything else that isn't called proved below.

**Papers are cleared for a cover schedule exactly if they comply.**
- *Proved:* they're cleared if all of these hold, and never otherwise:
  - The form is filled in and can be read, and the other documents and conditions are ticked.
  - They keep the rules below on the deadline, partial shipments, wording and ports.
  - No document is dated after the day of presentation, and there are enough originals and copies.
  - The invoice has a quantity above 0 and adds up, and no earlier shipment has its number.
  - The bill of lading is on board. It's clean and shows no transshipment, unless the credit allows otherwise.
    Transshipment in containers always passes, even if the credit prohibits transshipment (UCP 600, 20(c)).
  - Any required insurance is enough, and starts in time.

**The deadline is the earlier of the expiry and the allowed period after shipment.**
- *Proved:* a day meets the deadline exactly if it meets both limits. Papers are never cleared for a day after it, or
  for goods that were shipped late. They're cleared for a past day only if they're marked as presented on that day.
- *Proved:* the day for the list of credits is the expiry while the shipping date is blank. Otherwise it's the deadline,
  and there's none while the shipping date, the expiry or "Days to present" is missing or can't be read.
- *Only tested:* that the list says "Not known" if that's for the shipping date or the days.

**Partial shipments count together against the quantities and the amount.** An earlier shipment that's entered twice
counts twice, with no warning.
- *Proved:* papers are never cleared if the earlier shipments and this invoice together exceed the amount or an item's
  quantity, with the tolerance given under Decisions. Nothing is rounded in that comparison, and no shipment may lack
  its amount or a quantity. However a unit is read, its tolerance is never more than the stated one, or else 5%.
- *Proved:* if partial shipments are prohibited, papers are never cleared after an earlier shipment, or if they fall
  short by more than the tolerance.
- *Proved:* starting the next shipment carries over the amount and each quantity, exactly once, and none of the papers
  or choices. It's allowed exactly if the papers comply, would have on an earlier day, or have a presentation with
  discrepancies. They needn't have been presented yet. If they have been, only that day counts.
- *Only tested:* recognizing a unit whatever its capitals, marks or plural.

**Differences in wording are always shown, even when they look harmless.**
- *Proved:* if a required document and the credit both fill in a field, and differ by even one character, a finding
  has both wordings, whatever the clerk has decided. If two documents disagree, at least one has a finding.
- *Proved:* papers are never cleared while a difference is still to correct or amend, or while a price, a quantity, a
  weight or a number of packages differs. Other wording gets through only if the clerk kept those very words, or it's
  judged to differ only in capitals, spacing or punctuation.
- *Only tested:* showing the other documents' descriptions beside a finding, as under Decisions.

**A number never loses or changes its sign, range or inch mark in cleared papers without the clerk's say.**
- *Only tested,* on generated pairs of numbers with any spacing and brackets. Decisions says which marks count.

**A figure or a date that can't be read is never passed over.** Its text stays in its field, and Check lists it as
still to enter, until it's corrected or deleted. It stops counting when its item or shipment is removed, or its
document isn't required.
- *Proved:* papers are never cleared while such text counts. If it's on the first two steps, or is the day to present,
  there's no amendment request either. The buyer is never asked about a limit whose tolerance can't be read, or about
  the deadline while the day to present can't.
- *Only tested:* that the other checks wait for it, instead of taking it for zero or for another day.

**No document's port may conflict with the bill of lading's.** It conflicts if the two differ by more than
capitals, spacing, punctuation, a usual abbreviation, or words only added or only left out. One that
repeats the credit's own wording is excused, except while the bill of lading's port is the buyer's to amend. A
conflict is the clerk's to correct.
- *Proved:* ports are judged by just that rule, and neither letter for the bank is written while a required document
  conflicts, whatever the clerk has chosen. A port that differs from the credit's can be presented as it is exactly if
  it doesn't conflict.
- *Proved:* the bank is never told of one port while a paper names another. While a finding asks the buyer for a
  port, any paper that names another is in conflict.
- *Only tested:* where a word ends, the list of abbreviations, and that each conflict gets its own finding.

**The schedule lists only papers that are in hand.** The tick for a document under "Others" lapses when its name or
numbers change, and doesn't come back if they're changed back. A required document that's unticked gets its numbers
back when it's ticked again.
- *Proved:* changing one of those others drops its tick, and no other tick. Ticking or unticking a required document
  changes no document's numbers.

**The buyer is asked only for what the clerk can't put right.**
- *Proved:* the buyer's findings are just these:
  - An expired credit, a late shipment or a late presentation.
  - A limit that's broken by every document's figures.
  - A prohibited second shipment, transshipment or clause.
  - A wording that's to be amended. That takes the clerk's choice, except for a port. A unit or the currency can be
    amended only to the invoice's, and only if there's no earlier shipment. The beneficiary can be amended only to
    the invoice's wording.
- *Proved:* even these stay with the clerk:
  - A period or a total that's too large for any credit.
  - A limit or a second shipment, while the invoice is also listed as an earlier one.
  - A limit or a price, while the invoice's unit or currency is still to be corrected and isn't just another spelling.
- *Proved:* something is listed as still to enter exactly if an entry is missing or can't be read.
- *Only tested:* that the list names each such entry, and that a price or the beneficiary can be amended otherwise.

**One amendment request asks for all that's needed.**
- *Proved:* there's a request exactly if a finding is the buyer's, the credit and the earlier shipments are
  complete, the day to present can be read, and no paper contradicts a total that it would quote. It has every change
  that would be the buyer's on the day that the amendment is due.
- *Proved:* it never asks for an earlier date, a shorter period, or a smaller amount or quantity. A new amount or
  quantity is just the invoiced total of all the shipments, and a new wording is on one of the papers, which for the
  beneficiary is the invoice. But a new unit or currency keeps the old figure, which may then be worth less.
- *Proved:* applying it leaves alone a later date, a longer period and a higher amount or quantity. It makes each
  other change, unless two are for one field, and alters nothing else.
- *Only tested:* that one request cures all of the buyer's findings and has no needless change, and that no one slip
  of the clerk's gets a wrong total into it. The tests of the first two change no unit. Applying a new price is only
  tested too, and so is that the request has no price that the findings don't ask for.

**A presentation with discrepancies leaves out nothing that keeps the papers from complying.** Its discrepancies
are the buyer's findings on the day of presentation, and the very same wording on several documents is one.
- *Proved:* the waiver's letters can be written exactly if that route is chosen, a finding is the buyer's, nothing
  is left to correct or enter, and no unit or currency is to be amended. The bank's letter then lists every way in
  which the papers don't comply.
- *Proved:* each discrepancy is listed once, and is real. Its dates, totals, limit and wordings come from the entries,
  and a wording names exactly the documents that have it.
- *Only tested:* that one wording's findings come to a single discrepancy.

**A discrepancy is called waived only while a tick counts for it.** That's while its facts, and the invoice's number
and total, are as they were when it was ticked. A waiver of expiry or late presentation also covers an earlier day.
- *Proved:* the bank's letter says "waived by the applicant" exactly if a saved tick counts, and otherwise "not yet
  waived". The waiver request lists just those that aren't waived, and exists exactly if there are any. Ticking a
  discrepancy makes it waived, unticking undoes that, and neither adds any other tick.
- *Only tested:* that the other ticks stay.

**A waiver never changes the credit, clears the papers or carries over to another shipment.**
- *Proved:* ticking changes nothing but the ticks. No route or tick alters whether the papers comply, or which changes
  their findings call for. Papers that have a presentation with discrepancies don't comply. The next shipment starts on
  the amendment route, with no ticks and the same credit.
- *Only tested:* that the findings' text and the amendment request stay the same too.

**The passing of days never adds a finding to presented papers, and never makes a tick on them lapse.**
- *Proved:* unmarked papers can be marked exactly while there's a letter for the bank that's dated today. They're then
  judged as of that day, so on any two days they have the very same findings and discrepancies. Their status is
  "Presented" if they comply, and otherwise "Presented with discrepancies".
- *Only tested:* that the findings and the letter read the same just after marking as just before, and the list's
  order. An edit to presented papers is proved to change nothing, but that every form goes through that lock is
  only tested.

**A mark never records any day but that of the click.** If the day has changed since the letter was shown, the click
marks nothing and says so, and the page goes on to the new day. Otherwise it notices a new day within a minute.
- *Proved:* the day that's recorded is one that was read from the clock in answer to that click.
- *Only tested:* that a click on a letter for another day marks nothing, and what the page then shows.

**Marking or unmarking changes no term of the credit, no paper and no tick.**
- *Proved:* each changes nothing but the mark, and marking again doesn't move its day. For a given day of presentation,
  no mark alters whether the papers comply, which changes they call for, or which ticks count. The next shipment isn't
  marked.

**Deleting a credit, applying an amendment and closing a shipment each ask first.**
- *Proved:* each follows a yes to a question.
- *Only tested:* which question is asked.

## Decisions where the brief is silent

- The defaults follow UCP 600: 21 days to present, 110% insurance, and 5% either way on goods that are
  weighed or measured. The amount may fall 5% short, and never go over. Stating either side of a tolerance
  does away with the default on both. The articles that findings cite haven't been reviewed by a trade specialist.
- Those units are KG, KILO, KILOGRAM, LB, MT, TON, TONNE, METRIC TON, M, MTR, METER, METRE, YD, YARD,
  SQM, M2, CBM, M3, LITER and LITRE, singular or plural, whatever their capitals, dots, slashes or spaces.
  Any other is counted, and gets no tolerance unless the credit states one. A finding then says so.
- A date is typed with its month's name, as in 26 Feb 2027 or FEB. 26, 2027, or year first, as in 2027-02-26,
  and is then shown in the first form. It can't be read if it's incomplete or impossible, if its year hasn't
  four digits, or if it's like 02/03/2027, where day and month could be confused. There's no calendar to pick
  from, since the browser's date field doesn't tell the page about a date that isn't whole.
- A deadline on a weekend or a holiday isn't moved, though UCP 600 may allow that. A weekend gets a warning.
- Documents are judged as of the latest of today, the planned day and the day of shipment. Once they're marked as
  presented, they're judged as of that day.
- A difference only in capitals, spacing or punctuation is shown, but doesn't hold up the schedule. Any
  other does, until it's dealt with. Differences that are kept stay on the screen beside the letter, and
  aren't printed in it. A word that's split or joined, as in HONGKONG or M/T, is another spelling, which the
  clerk may keep with one click, or NOT ABLE would pass for NOTABLE. So is a hyphen between a letter and a
  digit, as in PO-7731, which may be a minus.
- A mark that belongs to a number, as in 1.5, 1/2" or ½', is part of the wording, and so is a symbol such as % or #.
  So is a dash before a number, even with spaces or brackets between, as in +/- 5%, (-)18 and 5% - 10%.
- These may be kept with a click and a warning, even if harmless punctuation differs too:
  - Other spacing beside a number, as in 1201, 12/F for 1201,12/F. A space that can't change the number, as in NO. 5
    for NO.5, needs no click.
  - A dash before a number that stands apart after a word, as in AT - 18 C, since it may be just a separator.
  - Another mark that may make or unmake a range, as in M8-M12, 5 ... 10 and 5, -10.
- The page can't tell whether two descriptions contradict each other. If the clerk keeps WHITE on the invoice
  and BLACK on the packing list, the papers are cleared. So a finding on a description also shows each other
  required document's wording of that item, with a warning, if it differs from both this one and the credit's
  by more than capitals, spacing or punctuation. Of the other fields, only ports are compared for conflicts.
- The page knows no geography. Any port that differs from the credit's can be presented as it is, unless
  it conflicts with the bill of lading's, and the clerk has to know that it's the credit's port or lies
  within its range. A wrong port that the clerk keeps is cleared. Two names for one port, such as
  CANTON and GUANGZHOU, conflict. So do CN and CHINA, since the only abbreviations that it knows are the
  usual ones in trade papers, such as INTL, CO and &.
- The bill of lading's port counts as the buyer's to amend whichever paper's finding asks for it. That matters only if
  the papers punctuate it differently, since each wording has a choice of its own.
- Going over a limit, or falling short, is the buyer's to amend only if it holds by every document's
  figures. Otherwise it may be a typing mistake, and stays with the clerk. If they're all over, but by
  different amounts, it's the buyer's, and the whole request waits until they agree.
- A request asks for the total shipped or drawn, going by the invoice, and leaves the tolerance alone. It also
  extends any deadline that would pass while waiting, for which it allows seven days unless told otherwise.
- Applying a request leaves a blank latest date of shipment blank, since that's no limit at all. A unit that it
  sets brings its own usual tolerance, which may be less.
- Amending a unit or the currency converts no figure, and the finding says so. While there's an earlier
  shipment it isn't offered, the finding says why, and such a choice that's already saved doesn't count.
  Nor does a saved choice to amend a price or the beneficiary count while it isn't offered. A request that was
  marked as sent still makes each of those changes, since the bank may have advised it.
- "Days to allow for the amendment" is no part of the check. Text there that can't be read gets a
  complaint and allows no days, but isn't saved and holds nothing up.
- In a pasted SWIFT message, the first of each field counts. One that comes again, as in an amendment that's
  pasted below, goes among the conditions that are checked by hand. So does a date that can't be read,
  which also counts in its field as if it had been typed.
- Papers that never complied can be closed only from a presentation with discrepancies, so on the waiver route.
- A discrepancy's facts are what the letters print about it. That includes the item's description in the credit,
  a limit's earlier and present shares, and which documents have a wording. The invoice's total includes its currency.
- A tick that has stopped counting is kept, and counts again if the facts come back. Unticking takes away every
  tick that counts just then, including one for a later day.
- A tick names the day of presentation that's shown when it's made. With no planned day that's today, so a tick for
  expiry or late presentation stops counting tomorrow, unless the papers are marked as presented.
- A wording becomes a discrepancy by being the buyer's, so by "Ask the buyer to amend" on Check. As before, that
  can be chosen for only one wording of a field at a time.
- The waiver's two letters are shown one at a time, so that each prints by itself. The request is dated today, and
  the bank's letter on the day of presentation.
- While papers are marked as presented, the forms can be read but not changed, or the letter would no longer be the
  one that went. That includes the credit, the earlier shipments, the choices on wording, the bank's name and the
  payment instructions. So an amendment that arrives meanwhile is entered once the next shipment is started.
- Presented papers are judged by this release's rules, even if an earlier one marked them. If that leaves something to
  correct, they're "Presented with discrepancies", and have no letter and can't be closed until the mark is off and
  it's dealt with.
- For presented papers, Letter opens on the bank's letter, and the waiver request is the other tab.
- "Not presented after all" is on Check and on Letter, and asks no question. Only today can be recorded, so a mark
  that's taken off on a later day can't be made again for its own.
- In the list, a credit whose day is "Not known" comes after those that have one.
- In the list, presented credits are in order of deadline among themselves. Sorting by a column mixes them with the rest.
- A planned day after the deadline is the buyer's to amend, even while presenting today would do.
- A request to make a counted unit a measured one may also ask for what the new 5% would have allowed, such
  as partial shipments for 98 of 100.
- If two tabs change one credit at the same moment, the later save wins.

## Limits

It covers sea shipments with one invoice and one bill of lading each, and is in English. It sees only
what's entered, so signatures, endorsements and free-text conditions have to be checked by eye, and the
bank has the last word. REVIEWS.md has an input for each of these:

- Capitals and punctuation that carry meaning are shown, but need no click, as with GRADE A- for GRADE A, 5 MW for
  5 mW, and S, XL for S-XL.
- A bill of lading may repeat ANY PORT IN CHINA, and name no real port. Its originals in hand aren't compared with the
  number that it says were issued, if the credit gives a number.
- There's no way to say that a credit excludes article 20(c), so transshipment in containers never gets a finding.
- An invoice's number is recognized among the earlier shipments only as it's spelled, so BW 1152 isn't BW-1152.
- A request may ask for an expiry on the day of shipment, unless "Day you'll present" is set, and repeats a mistyped
  year with no warning. If partial shipments are prohibited, a lower price can make it ask for them too.
- A shipment can be closed before it has gone. An excess that was waived comes back with each later shipment.
- A price has at most four decimals, an amount two and a tolerance none. Each line of an invoice is rounded before
  they're added. PC for PCS, SET for SETS and MTS for MT can't be kept.
- Pasting a SWIFT message also ticks documents, by single words, and can get them wrong: INSURANCE TO BE COVERED BY
  APPLICANT requires an insurance certificate, and CERTIFICATES OF ORIGIN is missed. A field that's only partly
  understood still fills in the form, as with 43P PERMITTED, a period in words, or an MT710's reference. Check them all.
- A blank credit's own file is refused.

## The code

site/src/rules has the rules, with no vars or views. Start at examination.stet, whose `Cleared` is
the only thing that a cover schedule can be written from, as `Declared` in waivers.stet is for the waiver's
letters. rules/specs states the rules a second time, for
the proofs, starting at compliance.stet. So a rule that changes has to change in both, and the two must
never be merged. site/src/views has the screens, desk.stet the saved state, and navigation.stet the address.

The page uses Stet's look, data_table, tabs, dialog, menus, toasts, uploads and icons. It leaves out:

- **diff_view**, which draws prose as one merged redline. A clerk has to read both wordings whole and
  know which paper each is from, so they're drawn on two labeled lines from `diff.words`.
- **combobox**, since suggesting a port or a unit would tempt the clerk away from the paper's spelling.
- **panes, shortcuts and tooltips**, since the side column needs no resizing, and hints are always in view.
