import ../rules/samples { family, tangle }

fn whole(pedigree: Pedigree) -> Layout {
  Layout(pedigree, pedigree.animals.size - 1, descents(pedigree))
}

test "a plain family has each sire above his mate" {
  pedigree = family("XSD SAB DCE")
  cards = whole(pedigree).cards.sorted_by(card => card.at.y.to_int_clamped(0, 9999))
  expect cards.map(card => copy pedigree.animals[card.animal].name).join("") == "ASBXCDE"
}

test "a tall chart has slim cards" {
  expect whole(family("XSD SAB DAB")).shape.style == :roomy
  expect whole(family("XSD SAB DCE Aab Bcd Cef Egh")).shape.style == :slim
}

test "cards stay apart and on the chart" (seed: u32) {
  layout = whole(tangle(seed, 24))
  height = layout.shape.height()
  for at, card in layout.cards {
    expect 0.0 <= card.at.x and card.at.x + layout.shape.width() <= layout.width
    expect height / 2.0 <= card.at.y <= layout.height - height / 2.0
    for other in layout.cards[..at] {
      expect other.at.x != card.at.x or (other.at.y - card.at.y).abs() > height
    }
  }
}

test "each parent is joined to its child by a link that passes behind no card" (seed: u32) {
  pedigree = tangle(seed, 24)
  layout = whole(pedigree)
  for child, animal in pedigree.animals {
    expect layout.links.filter(link => link.descent.child == child).map(link => link.descent.parent)
      == animal.known_parents()
  }

  for Link { descent, points } in layout.links {
    (child, parent) = (layout.cards[descent.child].at, layout.cards[descent.parent].at)
    expect points.first() == Point { x: child.x + layout.shape.width(), y: child.y }
    expect points.last() == parent and child.x < parent.x
    for point in points[1..points.size - 1] {
      expect layout.cards.all(
        card => card.at.x != point.x or (card.at.y - point.y).abs() > layout.shape.height() / 2.0
      )
    }
  }
}
