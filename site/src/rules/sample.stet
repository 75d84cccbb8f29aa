// An invented credit for LED lights, with its second shipment. Its dates are counted from today.
import time { Date }
import ./credit { Copies, Credit, Enclosure, Item, StatedTolerance }
import ./dossier { Dossier, Drawing }
import ./shipment { Document, Line, Shipment }
import ./terms { Kind, Term, need }

// The shipment as it should have been.
pub fn compliant(today: Date) -> Dossier {
  credit = sample_credit(today)
  var first = Drawing {
    id: "first",
    reference: "BW-1107",
    shipped_on: today.plus_days(-44),
    amount: 99_600,
  }

  first.quantities["panels"] = 6_000
  first.quantities["downlights"] = 8_000

  Dossier {
    shipment: sample_shipment(credit, today),
    credit,
    earlier: [first],
    presenting_bank: "Pearl River Bank, Shenzhen Branch",
  }
}

// The same shipment with some everyday mistakes.
pub fn flawed(today: Date) -> Dossier {
  var dossier = compliant(today)
  dossier.credit.latest_shipment = today.plus_days(-8)

  edit shipment = dossier.shipment
  for kind in Kind.all { shipment.line_to_edit(kind, "panels").quantity = 4_800 }
  shipment.total = 81_570
  shipment.insured = 81_570
  shipment.line_to_edit(:invoice, "panels").description = "LED PANEL LIGHT 600X600MM 40W 400K"
  shipment.document_to_edit(:packing_list).terms[:beneficiary] =
    "SHENZHEN BRIGHTWELL LIGHTING CO.,LTD"

  dossier
}

table wording_of(term: Term) -> Str {
  :credit_number              => "ELB-LC-204817"
  :beneficiary                => "SHENZHEN BRIGHTWELL LIGHTING CO., LTD."
  :applicant or :notify_party => "NORDLICHT HANDELS GMBH, HAMBURG"
  :consignee                  => "TO ORDER OF ELBUFER BANK AG"
  :loading_port               => "YANTIAN, CHINA"
  :discharge_port             => "HAMBURG, GERMANY"
  :trade_term                 => "CIF HAMBURG INCOTERMS 2020"
  :freight                    => "FREIGHT PREPAID"
  :origin                     => "CHINA"
  :currency                   => "USD"
  :vessel                     => "NORTHERN PETREL V.084W"
  :marks                      => "NORDLICHT / HAMBURG / PO 7731"
}

table number_of(kind: Kind) -> Str {
  :invoice        => "BW-1152"
  :packing_list   => "BW-1152-PL"
  :bill_of_lading => "YTNHAM408216"
  :insurance      => "MC-773190"
  :origin         => "CO-4403-5518"
}

table copies_of(kind: Kind) -> Copies {
  :bill_of_lading           => Copies { originals: 3, copies: 2 }
  :invoice or :packing_list => Copies { originals: 2, copies: 2 }
  :insurance or :origin     => Copies { originals: 1, copies: 1 }
}

fn sample_credit(today: Date) -> Credit {
  five_percent = StatedTolerance { plus: 5, minus: 5 }
  Credit {
    terms: Map.of(
      Term.all.filter(term => term.field != ""),
      term => (term, Text(wording_of(term))),
    ),
    issuing_bank: "ELBUFER BANK AG, HAMBURG",
    issued_on: today.plus_days(-70),
    latest_shipment: today.plus_days(-3),
    expiry: today.plus_days(22),
    amount: 187_000,
    amount_tolerance: five_percent,
    quantity_tolerance: five_percent,
    items: [
      Item {
        id: "panels",
        description: "LED PANEL LIGHT 600X600MM 40W 4000K",
        quantity: 10_000,
        unit: "PCS",
        price: 12.4,
      },
      Item {
        id: "downlights",
        description: "LED DOWNLIGHT 9W 3000K",
        quantity: 20_000,
        unit: "PCS",
        price: 3.15,
      },
    ],
    required: Map.of(Kind.all, kind => (kind, copies_of(kind))),
    enclosures: [
      Enclosure { id: "draft", name: "Draft at sight", required: Copies { originals: 2 } },
    ],
  }
}

fn sample_shipment(credit: Credit, today: Date) -> Shipment {
  Shipment {
    documents: Map.of(Kind.all, kind => (kind, sample_document(credit, kind, today))),
    total: 71_650,
    shipped_on: today.plus_days(-6),
    originals_issued: 3,
    insured: 78_815,
    enclosures_in_hand: ["draft"],
  }
}

fn sample_document(credit: Credit, kind: Kind, today: Date) -> Document {
  shown = Term.all.filter(term => need(kind, :term(term)) != :absent)
  var document = Document {
    number: number_of(kind),
    date: today.plus_days(if kind == :bill_of_lading { -6 } else { -9 }),
    in_hand: copies_of(kind),
    terms: Map.of(shown, term => (term, Text(wording_of(term)))),
    packages: 1_100,
  }

  if need(kind, :gross_weight) != :absent { document.gross_weight = 12_460 }

  for item in credit.items {
    document.lines[item.id] = Line {
      description: item.description,
      quantity: if item.id == "panels" { 4_000 } else { 7_000 },
      unit: item.unit,
      price: if kind == :invoice { item.price } else { none },
    }
  }

  document
}
