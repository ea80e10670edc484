test "a link gives back its plan" (
  design: SheetDesign,
  terms: Terms,
  at: (Position, Position)?,
  placed: PlacedSheets,
) {
  layout = if at is some((x, y)) { Layout.by_hand(Point { x, y }, placed) } else { Layout.fitted }

  expect read_plan(address_of(Plan { design, terms, layout })) == Plan { design, terms, layout }
  expect not is_damaged(address_of(Plan { design, terms, layout }))
}

test "what can't be used is left as it opens, and the rest is kept" {
  found = read_plan("/?scale=25001&paper=a9&overlap=-100&margin=wide&price=900&x=5&y=99999999999")
  expect found == Plan { ..opening, terms: Terms { ..opening.terms, price: 900 } }
  expect read_plan("/") == opening
}

test "a link's bad sheets are skipped, and its first 20 good ones kept" {
  bad = each(
    "1,2",
    "100001,0,portrait",
    "0,-100001,portrait",
    "0,0,sideways",
    "1.5,0,portrait",
    ",0,portrait",
    "0,0,portrait,",
    "",
  )
  entries = List.filled_by(25, at => "sheet={bad}&sheet={at},-100000,portrait")
  kept = List.filled_by(20, at => PlacedSheet { x: at, y: -100_000, orientation: :portrait })
  expect read_plan("/?{entries.join("&")}").layout == :by_hand(opening_anchor, kept)
}

expect read_plan("/?sheet=1,2,portrait&grid=fitted").layout == :fitted
expect read_plan("/?sheet=1%2C2%2Cportrait&x=far").layout.placed().size == 1
expect read_plan("/?price=800&price=900").terms.price == 900

test "a link without a discount, or with one that the slider doesn't offer, has 0%" {
  expect read_plan("/?discount={each("33", "65", "-5", "half", "")}") == opening
  expect read_plan("/?price=900").terms.discount == 0
}

expect read_plan("/?discount=60").terms.discount == 60

// Entries that a link may have, and whether the page can use each.
const samples: List<(Text, Bool)> = [
  ("scale=40000", true),
  ("paper=b2", true),
  ("margin=007", true),
  ("pr%69ce=%2B800", true),
  ("discount=0", true),
  ("x=-5&y=6", true),
  ("sheet=1%2C02%2Cportrait", true),
  ("utm_source=mail", true),
  ("Scale=7", true),
  ("", true),
  ("scale=7", false),
  ("paper=B2", false),
  ("orientation=", false),
  ("overlap", false),
  ("run=99999999999999999999", false),
  ("making=20000%2", false),
  ("rate=100.0", false),
  ("x=100001&y=0", false),
  ("grid=fit", false),
  ("sheet=1,2", false),
  ("sheet", false),
]

test "a link is damaged just if one of its entries can't be used" (picks: List<u8>) {
  chosen = picks[..min(picks.size, most_placed)].map(pick => samples[Int(pick) % samples.size])
  expect is_damaged("/?{chosen.map(it => it.0).join("&")}") == chosen.any(it => not it.1)
}

test "an entry that's good by itself is still skipped if another one overrules or spoils it" {
  query = each("price=800&price=900", "x=5", "y=5", "x=5&y=6&grid=fitted", "grid=fitted&grid=")
  expect is_damaged("/?{query}")
}

expect not is_damaged("/?price=800&price=800#price=7")
expect [20, 21].map(n => is_damaged("/?" + "&sheet=1,2,portrait".repeat(n))) == [false, true]
