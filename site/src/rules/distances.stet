// How far apart two relatives are. This only decides the order in which loops are found.
import ./pedigree { Id, Pedigree }

pub type Distances { rows: List<List<Int?>> }

pub fn Distances.new(pedigree: Pedigree) -> Distances {
  var distances = Distances { rows: [] }
  for id, animal in pedigree.animals {
    var row = List.filled_by(id, earlier => {
      nearer(distances.between(animal.sire, earlier), distances.between(animal.dam, earlier))
        .map(steps => steps + 1)
    })

    row.push(0)
    distances.rows.push(row)
  }

  distances
}

// The fewest steps from one animal up to a common ancestor and down to the other, if they have one.
pub fn Distances.between(self, first: Id?, second: Id?) -> Int? {
  (a, b) = (try first, try second)
  @rows[max(a, b)][min(a, b)]
}

fn nearer(first: Int?, second: Int?) -> Int? {
  a = first else return second
  b = second else return first
  min(a, b)
}
