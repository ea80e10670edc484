test "a link gives back its plan" (
  design: SheetDesign,
  terms: Terms,
  at: (Position, Position)?,
  placed: PlacedSheets,
) {
  placement = if at is some((x, y)) {
    Placement.by_hand(Point { x, y }, placed)
  } else {
    Placement.fitted
  }

  expect read_plan(to_plan(Plan { design, terms, placement })) == Plan { design, terms, placement }
}

test "what can't be used is left as it opens, and the rest is kept" {
  found = read_plan("/?scale=25001&paper=a9&overlap=-100&margin=wide&price=900&x=5&y=99999999999")
  expect found == Plan { ..opening, terms: Terms { ..opening.terms, price: 900 } }
  expect read_plan("/") == opening
}

test "a link's bad sheets are skipped, and its first 20 good ones kept" {
  bad = each(
    "1,2",
    "100001,0,portrait",
    "0,-100001,portrait",
    "0,0,sideways",
    "1.5,0,portrait",
    ",0,portrait",
    "0,0,portrait,",
    "",
  )
  entries = List.filled_by(25, at => "sheet={bad}&sheet={at},-100000,portrait")
  kept = List.filled_by(20, at => Placed { x: at, y: -100_000, orientation: :portrait })
  expect read_plan("/?{entries.join("&")}").placement == :by_hand(opening_anchor, kept)
}

expect read_plan("/?sheet=1,2,portrait&grid=fitted").placement == :fitted
expect read_plan("/?sheet=1%2C2%2Cportrait&x=far").placement.placed().size == 1
expect read_plan("/?price=800&price=900").terms.price == 900

test "a link without a discount, or with one that the slider doesn't offer, has 0%" {
  expect read_plan("/?discount={each("33", "65", "-5", "half", "")}") == opening
  expect read_plan("/?price=900").terms.discount == 0
}

expect read_plan("/?discount=60").terms.discount == 60
