# Reviews

## 9 January 2027, after "Mark as presented"

I read the code and the claims, and tried the built page in Chromium with its clock at 1 March 2027. The "clean
sample" is the sample without its five mistakes.

These held up: marking, ticking, unmarking and closing, also seven weeks later, through a file and with a second tab
open; double clicks; Back during a question; blank, far-off and largest entries; SWIFT messages with bad and repeated
fields; a file cut short; full storage; printing a schedule of 126 documents; and 300 items with 40 earlier shipments,
where no step took over 3 seconds. I found no wrong sum or deadline, no lost data and no panic.

### Bugs, worst first

**1. A dropped minus is called punctuation, and the papers are cleared.**
- *Input:* in the clean sample, make the credit's description of item 1 `LED PANEL LIGHT 40W +/- 5%` and the invoice's
  `LED PANEL LIGHT 40W + 5%`. Clear it on the other documents.
- *Right answer:* "Needs correction", as it is for `+/-5%` against `+5%`. The invoice states another tolerance, and
  README.md says that a mark that belongs to a number is part of the wording. Its exception is a dash after a word.
- *The page:* "Ready to present", with a cover schedule and no click needed. The finding says "Only capitals, spacing
  or punctuation differ. Banks seldom object", and doesn't offer an amendment.
- *The same happens* for `(-)18 C` against `18 C`, `5% - 10%` against `5%, 10%`, `36" - 42"` against `36", 42"`, and
  `½"` against `½'`.

**2. One space after a comma blocks the cover schedule, and can't be kept.**
- *Input:* in the clean sample, make the credit's notify party `NORDLICHT HANDELS GMBH, HAFENSTRASSE 12,20457 HAMBURG`.
  Give the bill of lading the same with `12, 20457`.
- *Right answer:* it's cleared, or at least "Present as it is" is offered. README.md says that a difference only in
  spacing doesn't hold up the schedule, and that digits that are spaced differently may be kept.
- *The page:* "Needs correction" and "This isn't what the credit says", with no letter. The only choices are to have
  the bill of lading reissued or to ask the buyer to amend.
- *The same happens* on the invoice, for a beneficiary's `ROOM 1201,12/F` against `ROOM 1201, 12/F`, and in a
  description for `JAN 5,2027` against `JAN 5, 2027`, `36,38,40` against `36, 38, 40`, and `+/- 5%` against `+/-5%`.

**3. A blank credit's own file is refused.** This is slight, since nothing is lost.
- *Input:* "Enter a credit", "Save to a file", and open that file.
- *Right answer:* it opens, or the page says that it's empty.
- *The page:* "That isn't a file that this page saved."

### For the owner to decide

Each starts from the clean sample.

1. **An earlier shipment that's entered twice goes to the buyer.** With BW-1107 listed twice, nothing mentions the
   repeat, and the request asks to raise the credit by USD 83,850. Only the present invoice is checked for repeats,
   and `BW 1152` among the earlier shipments isn't taken for its `BW-1152`.
2. **One click on "Not presented after all" loses the day for good.** Mark the papers on 1 March, and click it on
   20 April. There's no question and no undo, the 1 March schedule is gone, and both routes now report an expired
   credit. Only a file that was saved earlier brings it back. README.md gives this as a decision.
3. **Transshipment in containers gets no finding when the credit prohibits transshipment.** That follows UCP 600,
   20(c), but a credit can exclude that article, and the form has no way to say so.
4. **A request can leave no time to present.** With shipment on 25 March, it asks for an expiry of 25 March, unless
   the clerk sets "Day you'll present". A mistyped year, as in 23 Feb 2072, goes into the request without a warning.
5. **A shipment can be closed before it has gone.** "Start the next shipment" is offered with 10 March as the day to
   present, and with the goods going on board on 3 March. It asks first, and then clears the documents.
6. **Capitals and punctuation can carry meaning.** `GRADE A-` for `GRADE A`, `5 MW` for `5 mW` and `SIZES S, XL` for
   `SIZES S-XL` are shown, but cleared with no click. So is `TEMP: 18 C` for `TEMP: - 18 C`, much as README.md says.

## 9 January 2027, a second look

I read the rules and the screens, and tried the built page in Chromium, on Shenzhen time, where the review above
hadn't. The clock is at 1 March 2027 unless a day is given. That review's bugs and questions aren't repeated here.

These held up: typing with a Chinese input method, editing in the middle of a figure, and undo; closing a tab just
after typing; a tab that's frozen or left by a link while another edits the same credit; Back during "Remove item 1?";
the print layout in dark mode; differences in spaces and line breaks; descriptions of 1,500 words; a list of 300
credits; and a file in the first layout. So did 101 random shipments that were late, short or over, some with another
unit, currency, price or port: after one request was sent and applied, each was "Ready to present". I found no wrong
sum, no lost data and no panic.

### Bugs, worst first

**1. "Mark as presented" can record a day that's over, and late papers then count as in time.**
- *Input:* open the clean sample's Letter on 16 March, its last day. Move the clock on a day with the page still open,
  which is how I stood in for a laptop that sleeps overnight. Click "Mark as presented" five seconds later.
- *Right answer:* the ticket says that the button records today, and is there only if the bank's letter is dated
  today. On 17 March these papers need an amendment, so they can't be marked.
- *The page:* "Presented" and "Presented on 16 Mar 2027", with no late presentation. Left unmarked, it went on saying
  "Ready to present" for 59 seconds.
- *The same happens* with a running clock, if the page is opened at 23:59:50 and the click comes at 00:00:16.

**2. A SWIFT message that leaves insurance to the buyer makes the page demand an insurance certificate.** This is
slight, since the clerk can change the ticks on Credit.
- *Input:* paste this, where the third clause is usual in an FOB credit:

      :20:LC-204817
      :31D:270323CHINA
      :32B:USD187000,
      :46A:+SIGNED INVOICE
      +FULL SET B/L
      +INSURANCE TO BE COVERED BY APPLICANT
      +CERTIFICATES OF ORIGIN IN 2 ORIGINALS

- *Right answer:* a certificate of origin is required, and no insurance certificate. Or neither is ticked, since
  README.md says that pasting fills in just the parties, amount, dates and ports.
- *The page:* the opposite. Check asks for the insurance certificate's date, originals, amount and currency, and
  there's no tab for the certificate of origin.

### For the owner to decide

Each starts from the clean sample, except the last.

1. **Papers that name two ports go to the bank with only one of them declared.** Make the bill of lading's port of
   loading `SHANGHAI, CHINA`. The other four papers still say `YANTIAN, CHINA`, and get no finding, since README.md
   lets them repeat the credit. The presentation with discrepancies names only the bill of lading. The amendment
   request gives no warning either, and once it's applied, all four papers have to be corrected.
2. **One click asks the buyer to make the forwarder the beneficiary.** Make the bill of lading's shipper
   `PEARL FORWARDING LTD`, and choose "Ask the buyer to amend". The request says that field 59 should read so. Nothing
   warns that this changes who is paid, or that the invoice would then be wrong.
3. **A bill of lading needn't name a real port.** With `ANY PORT IN CHINA` in the credit and on every paper, it's
   "Ready to present" with no finding. If the papers name the real port, they do get findings.
4. **A set of bills of lading needn't agree with the number issued.** With 3 required and 3 in hand, it's "Ready to
   present" whether the bill says that 1 was issued or 4.
5. **A lower price makes the request ask for partial shipments.** Prohibit them, remove the earlier shipment, ship the
   whole order, and ask to amend the panels' price to 11.00. The request also asks for "Partial shipments: Allowed",
   though everything was shipped.
6. **An excess that was waived comes back with every later shipment.** Ship 4,800 panels, have that waived, and start
   the next shipment. With no panels in it, the buyer is asked again about "10,800 PCS earlier and 0 PCS now".
7. **Some ordinary papers can't be entered or kept as they are.** A price of 0.00125, a tolerance of 2.5% and an amount
   of 57,000.500 dinars are refused. Two lines of 1,001 at 0.125 must total 250.26, and 250.25 "doesn't add up". A bill
   of lading with `PC` for `PCS`, `SET` for `SETS` or `MTS` for `MT` can only be corrected.
8. **The list gives the expiry as the day to present while "Days to present" is blank.** It says "23 Mar 2027 · 22 days
   left", though the goods are shipped and the real day may be much earlier.
9. **A SWIFT field that's only partly understood still fills in the form.** `:43P:PERMITTED` prohibits partial
   shipments, and `:48:WITHIN TEN DAYS AFTER SHIPMENT, NOTWITHSTANDING UCP 600` gives 600 days. An MT710 gets its
   sender's reference as the credit's number. Fields 43P, 48 and 21 do also go among the conditions to check by hand.
