import ./helpers { day, january_8, late_sample, on_waiver_route, tick }
import ./sample

fn schedule_text(dossier: Dossier) -> Text {
  cover_schedule(examination.clear(dossier, january_8) else panic("it isn't compliant"))
    .plain_text()
}

test "a cover schedule gives the drawing and lists every document" {
  expect schedule_text(sample.compliant(january_8)) == """
    COVER SCHEDULE
    To: Pearl River Bank, Shenzhen Branch
    Date: 8 Jan 2027

    Credit number: ELB-LC-204817
    Issuing bank: ELBUFER BANK AG, HAMBURG
    Date of issue: 30 Oct 2026
    Credit amount: USD 187,000.00
    Drawn earlier: USD 99,600.00
    This drawing: USD 71,650.00
    Shipped on board: 2 Jan 2027
    Last day to present: 23 Jan 2027

    We present the following documents under this credit, and ask for payment according to its terms.

    1. Commercial invoice BW-1152: 2 originals and 2 copies
    2. Packing list BW-1152-PL: 2 originals and 2 copies
    3. Bill of lading YTNHAM408216: 3 originals and 2 copies
    4. Insurance certificate MC-773190: 1 original and 1 copy
    5. Certificate of origin CO-4403-5518: 1 original and 1 copy
    6. Draft at sight: 2 originals

    Please tell us of any discrepancy at once.

    Yours faithfully,
    SHENZHEN BRIGHTWELL LIGHTING CO., LTD.
    """
}

test "a schedule lists no copies that the clerk doesn't have" {
  var dossier = sample.compliant(january_8)
  dossier.shipment.document_to_edit(:invoice).in_hand = Copies { originals: 9, copies: 1 }
  expect schedule_text(dossier).contains("BW-1152: 3 originals and 1 copy\n")
}

test "an amendment request quotes each field before and after" {
  credit = sample.compliant(january_8).credit
  changes: List<Change> = [
    :expiry(january_8),
    :allow_claused_bill,
    :period(29),
    :wording(:price("panels"), "12.455"),
    :wording(:term(:loading_port), "SHEKOU"),
  ]
  letter = amendment_request(credit, changes, january_8)
  expect letter.recipient == "NORDLICHT HANDELS GMBH, HAMBURG"
  expect body_text(letter.body) == """
    1. Field 31D, Date of expiry
       Now reads: 30 Jan 2027
       Should read: 8 Jan 2027
    2. Field 47A, Claused bill of lading
       Now reads: Not allowed
       Should read: Allowed
    3. Field 48, Period for presentation
       Now reads: 21 days after shipment
       Should read: 29 days after shipment
    4. Field 45A, Unit price of LED PANEL LIGHT 600X600MM 40W 4000K
       Now reads: USD 12.40
       Should read: USD 12.455
    5. Field 44E, Port of loading
       Now reads: YANTIAN, CHINA
       Should read: SHEKOU
    """
}

test "a request gives an amount's increase, a quantity's unit and each permission" {
  var credit = sample.compliant(january_8).credit
  (credit.allows_partial, credit.allows_transshipment) = (false, false)
  changes: List<Change> = [
    :amount(190_000),
    :quantity("downlights", 21_500),
    :allow_partial,
    :allow_transshipment,
    :latest_shipment(january_8),
    :wording(:description("downlights"), "LAMPS"),
  ]
  expect body_text(amendment_request(credit, changes, january_8).body) == """
    1. Field 32B, Amount
       Now reads: USD 187,000.00
       Should read: USD 190,000.00
       This is an increase of USD 3,000.00.
    2. Field 45A, Quantity of LED DOWNLIGHT 9W 3000K
       Now reads: 20,000 PCS
       Should read: 21,500 PCS
    3. Field 43P, Partial shipments
       Now reads: Not allowed
       Should read: Allowed
    4. Field 43T, Transshipment
       Now reads: Not allowed
       Should read: Allowed
    5. Field 44C, Latest date of shipment
       Now reads: 5 Jan 2027
       Should read: 8 Jan 2027
    6. Field 45A, Description of goods
       Now reads: LED DOWNLIGHT 9W 3000K
       Should read: LAMPS
    """
}

test "a request that changes a unit or the currency gives its figures in the new one" {
  changes: List<Change> = [
    :amount(190_000),
    :wording(:term(:currency), "EUR"),
    :quantity("panels", 12_000),
    :wording(:unit("panels"), "SETS"),
  ]
  expect body_text(amendment_request(sample.compliant(january_8).credit, changes, january_8).body)
    == """
      1. Field 32B, Amount
         Now reads: USD 187,000.00
         Should read: EUR 190,000.00
      2. Field 32B, Currency
         Now reads: USD
         Should read: EUR
      3. Field 45A, Quantity of LED PANEL LIGHT 600X600MM 40W 4000K
         Now reads: 10,000 PCS
         Should read: 12,000 SETS
      4. Field 45A, Unit of LED PANEL LIGHT 600X600MM 40W 4000K
         Now reads: PCS
         Should read: SETS
      """
}

const one_of_each: List<Change> = [
  :expiry(day("2027-02-15")),
  :latest_shipment(january_8),
  :period(29),
  :amount(190_000),
  :quantity("panels", 12_000),
  :wording(:term(:currency), "EUR"),
  :wording(:term(:loading_port), "SHEKOU"),
  :wording(:description("panels"), "LAMPS"),
  :wording(:unit("panels"), "SETS"),
  :wording(:price("panels"), "11.00"),
  :allow_partial,
  :allow_transshipment,
  :allow_claused_bill,
]

fn requests_in(credit: Credit, changes: [Change]) -> List<Request> {
  :requests(requests) =
    amendment_request(credit, changes, january_8).body else panic("it's a request")
  requests
}

test "each field should read just as it does once the whole request is granted" (picks: List<u8>) {
  var dossier = sample.compliant(january_8)
  changes = picks.map(pick => one_of_each[Int(pick) % one_of_each.size])
  asked = requests_in(dossier.credit, changes)
  dossier.shipment.requested = changes
  amendment.grant_request(edit dossier)
  expect asked.map(request => request.should_read)
    == requests_in(dossier.credit, changes).map(request => request.now_reads)
}

// The late sample, planned for 12 January, with its first few discrepancies ticked.
fn declared_with_ticks(count: Size) -> Declared {
  var dossier = on_waiver_route(late_sample(january_8))
  dossier.instructions = "Credit our account 4411."
  dossier.shipment.planned_day = day("2027-01-12")
  tick(edit dossier, finding.discrepancies(examination.examine(dossier, january_8))[..count])
  waivers.declare(dossier, january_8) else panic("it has discrepancies")
}

test "a waiver request gives the invoice and what isn't waived yet, until nothing is left" {
  expect waiver_request(declared_with_ticks(2), january_8) is none
  expect waiver_request(declared_with_ticks(1), january_8)?.plain_text() == """
    WAIVER REQUEST
    To: NORDLICHT HANDELS GMBH, HAMBURG
    Date: 8 Jan 2027

    Credit number: ELB-LC-204817
    Issuing bank: ELBUFER BANK AG, HAMBURG
    Date of issue: 30 Oct 2026
    Invoice number: BW-1152
    Invoice total: USD 81,570.00

    We ask you to waive the following discrepancies in our documents under this credit.

    1. Too much shipped of LED PANEL LIGHT 600X600MM 40W 4000K
       Credit requires: At most 10,500 PCS, including any tolerance
       Documents show: 10,800 PCS (6,000 PCS earlier and 4,800 PCS now)

    Please tell the issuing bank that you accept the documents despite these discrepancies, and let us know once you have.

    Yours faithfully,
    SHENZHEN BRIGHTWELL LIGHTING CO., LTD.
    """
}

test "a presentation with discrepancies has the schedule's parts, and each discrepancy's status" {
  expect presentation(declared_with_ticks(1)).plain_text() == """
    PRESENTATION WITH DISCREPANCIES
    To: Pearl River Bank, Shenzhen Branch
    Date: 12 Jan 2027

    Credit number: ELB-LC-204817
    Issuing bank: ELBUFER BANK AG, HAMBURG
    Date of issue: 30 Oct 2026
    Credit amount: USD 187,000.00
    Drawn earlier: USD 99,600.00
    This drawing: USD 81,570.00
    Shipped on board: 2 Jan 2027
    Last day to present: 23 Jan 2027

    We present the following documents under this credit.

    1. Commercial invoice BW-1152: 2 originals and 2 copies
    2. Packing list BW-1152-PL: 2 originals and 2 copies
    3. Bill of lading YTNHAM408216: 3 originals and 2 copies
    4. Insurance certificate MC-773190: 1 original and 1 copy
    5. Certificate of origin CO-4403-5518: 1 original and 1 copy
    6. Draft at sight: 2 originals

    The documents have these discrepancies:

    1. Late shipment
       Credit requires: Shipment by 31 Dec 2026
       Documents show: Shipment on 2 Jan 2027
       Status: waived by the applicant
    2. Too much shipped of LED PANEL LIGHT 600X600MM 40W 4000K
       Credit requires: At most 10,500 PCS, including any tolerance
       Documents show: 10,800 PCS (6,000 PCS earlier and 4,800 PCS now)
       Status: not yet waived

    Please seek the issuing bank's acceptance of the documents despite these discrepancies, and tell us of any other at once.
    Credit our account 4411.

    Yours faithfully,
    SHENZHEN BRIGHTWELL LIGHTING CO., LTD.
    """
}
