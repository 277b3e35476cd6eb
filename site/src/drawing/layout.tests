import ../rules/samples { family, tangle }

test "a plain family has each sire above his mate" {
  pedigree = family("XSD SAB DCE")
  cards = Layout(pedigree).cards.sorted_by(card => card.at.y.to_int_clamped(0, 9999))
  expect cards.map(card => copy pedigree.animals[card.animal].name).join("") == "ASBXCDE"
}

test "cards stay apart and on the chart" (seed: u32) {
  layout = Layout(tangle(seed, 24))
  for at, card in layout.cards {
    expect 0.0 <= card.at.x <= layout.width - card_width
    expect card_height / 2.0 <= card.at.y <= layout.height - card_height / 2.0
    for other in layout.cards[..at] {
      expect other.at.x != card.at.x or (other.at.y - card.at.y).abs() > card_height
    }
  }
}

test "each parent is joined to its child by a link that passes behind no card" (seed: u32) {
  pedigree = tangle(seed, 24)
  layout = Layout(pedigree)
  for child, animal in pedigree.animals {
    expect layout.links.filter(link => link.child == child).map(link => link.parent)
      == animal.known_parents()
  }

  for link in layout.links {
    (child, parent) = (layout.cards[link.child].at, layout.cards[link.parent].at)
    expect link.points.first() == Point { x: child.x + card_width, y: child.y }
    expect link.points.last() == parent and child.x < parent.x
    for point in link.points[1..link.points.size - 1] {
      expect layout.cards.all(
        card => card.at.x != point.x or (card.at.y - point.y).abs() > card_height / 2.0
      )
    }
  }
}
