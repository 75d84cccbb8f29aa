# Reviews

## 9 January 2027, after "Mark as presented"

I read the code and the claims, and tried the built page in Chromium with its clock at 1 March 2027. The "clean
sample" is the sample without its five mistakes.

These held up: marking, ticking, unmarking and closing, also seven weeks later, through a file and with a second tab
open; double clicks; Back during a question; blank, far-off and largest entries; SWIFT messages with bad and repeated
fields; a file cut short; full storage; printing a schedule of 126 documents; and 300 items with 40 earlier shipments,
where no step took over 3 seconds. I found no wrong sum or deadline, no lost data and no panic.

### Bugs, worst first

**1. A dropped minus is called punctuation, and the papers are cleared.**
- *Input:* in the clean sample, make the credit's description of item 1 `LED PANEL LIGHT 40W +/- 5%` and the invoice's
  `LED PANEL LIGHT 40W + 5%`. Clear it on the other documents.
- *Right answer:* "Needs correction", as it is for `+/-5%` against `+5%`. The invoice states another tolerance, and
  README.md says that a mark that belongs to a number is part of the wording. Its exception is a dash after a word.
- *The page:* "Ready to present", with a cover schedule and no click needed. The finding says "Only capitals, spacing
  or punctuation differ. Banks seldom object", and doesn't offer an amendment.
- *The same happens* for `(-)18 C` against `18 C`, `5% - 10%` against `5%, 10%`, `36" - 42"` against `36", 42"`, and
  `½"` against `½'`.

**2. One space after a comma blocks the cover schedule, and can't be kept.**
- *Input:* in the clean sample, make the credit's notify party `NORDLICHT HANDELS GMBH, HAFENSTRASSE 12,20457 HAMBURG`.
  Give the bill of lading the same with `12, 20457`.
- *Right answer:* it's cleared, or at least "Present as it is" is offered. README.md says that a difference only in
  spacing doesn't hold up the schedule, and that digits that are spaced differently may be kept.
- *The page:* "Needs correction" and "This isn't what the credit says", with no letter. The only choices are to have
  the bill of lading reissued or to ask the buyer to amend.
- *The same happens* on the invoice, for a beneficiary's `ROOM 1201,12/F` against `ROOM 1201, 12/F`, and in a
  description for `JAN 5,2027` against `JAN 5, 2027`, `36,38,40` against `36, 38, 40`, and `+/- 5%` against `+/-5%`.

**3. A blank credit's own file is refused.** This is slight, since nothing is lost.
- *Input:* "Enter a credit", "Save to a file", and open that file.
- *Right answer:* it opens, or the page says that it's empty.
- *The page:* "That isn't a file that this page saved."

### For the owner to decide

Each starts from the clean sample.

1. **An earlier shipment that's entered twice goes to the buyer.** With BW-1107 listed twice, nothing mentions the
   repeat, and the request asks to raise the credit by USD 83,850. Only the present invoice is checked for repeats,
   and `BW 1152` among the earlier shipments isn't taken for its `BW-1152`.
2. **One click on "Not presented after all" loses the day for good.** Mark the papers on 1 March, and click it on
   20 April. There's no question and no undo, the 1 March schedule is gone, and both routes now report an expired
   credit. Only a file that was saved earlier brings it back. README.md gives this as a decision.
3. **Transshipment in containers gets no finding when the credit prohibits transshipment.** That follows UCP 600,
   20(c), but a credit can exclude that article, and the form has no way to say so.
4. **A request can leave no time to present.** With shipment on 25 March, it asks for an expiry of 25 March, unless
   the clerk sets "Day you'll present". A mistyped year, as in 23 Feb 2072, goes into the request without a warning.
5. **A shipment can be closed before it has gone.** "Start the next shipment" is offered with 10 March as the day to
   present, and with the goods going on board on 3 March. It asks first, and then clears the documents.
6. **Capitals and punctuation can carry meaning.** `GRADE A-` for `GRADE A`, `5 MW` for `5 mW` and `SIZES S, XL` for
   `SIZES S-XL` are shown, but cleared with no click. So is `TEMP: 18 C` for `TEMP: - 18 C`, much as README.md says.
