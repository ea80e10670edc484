test "a link gives back its plan" (design: SheetDesign, terms: Terms, at: (Position, Position)?) {
  placement = if at is some((x, y)) { Placement.by_hand(Point { x, y }) } else { Placement.fitted }
  expect read_plan(to_plan(Plan { design, terms, placement })) == Plan { design, terms, placement }
}

test "what can't be used is left as it opens, and the rest is kept" {
  found = read_plan("/?scale=25001&paper=a9&overlap=-100&margin=wide&price=900&x=5&y=99999999999")
  expect found == Plan { ..opening, terms: Terms { ..opening.terms, price: 900 } }
  expect read_plan("/") == opening
}
