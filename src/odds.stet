// How many species a look is likely to leave. As in the quiz, each species is equally likely, and
// so is each of its forms.
import big { Nat }
import ./guide { Guide }

// A guide's forms, as numbers. A verdict weighs every feature at every look, which on a large table
// is too slow with the forms as text. `scale` is a multiple of each cell's number of forms.
pub type Odds { columns: List<Column>, scale: Nat }

// `cells` has each species' forms, which are numbered from 0. It has none where the data is
// missing.
type Column { cells: List<List<Size>>, form_count: Size }

// The species that a look would leave, added up over the species that the tree could be. It's
// scaled to a whole number of any size, so two for the same species compare exactly as their
// averages do.
//
// The coach sorts these, and a Nat has no `<`. So the number is kept as its bytes, highest first
// and with no leading zeros. A record is ordered field by field, so `byte_count` has to come first:
// the longer number is the larger, and the bytes decide only between two of one length.
pub type Total { byte_count: Size, bytes: List<u8> }

Total is Ordered

pub fn Odds.new(trees: Guide) -> Odds {
  columns = List.filled_by(trees.features.size, feature => numbered(trees, feature))

  var sizes = Set<Size>()
  for column in columns {
    for forms in column.cells { _ = sizes.add(max(forms.size, 1)) }
  }

  var scale = to_nat(1)
  for size in sizes { scale = scale.mul(to_nat(size)) }
  Odds { columns, scale }
}

fn numbered(trees: Guide, feature: Size) -> Column {
  var numbers = Map<Text, Size>(), cells = List<List<Size>>()
  for species in trees.species {
    var cell = List<Size>()
    if species.cells[feature] is :one_of(forms) {
      for form in forms { cell.push(numbers.get_or_insert(form, numbers.size)) }
    }

    cells.push(cell)
  }

  Column { cells, form_count: numbers.size }
}

// `possible` has the positions of the species that the tree could be.
pub fn Odds.total_left(self, possible: [Size], feature: Size) -> Total {
  bytes = @scaled_total(possible, feature).bytes()
  Total { byte_count: bytes.size, bytes }
}

// This is rounded, so it's for showing and not for comparing.
pub fn Odds.average_left(self, possible: [Size], feature: Size) -> F64 {
  require not possible.is_empty()

  divisor = @scale.mul(to_nat(possible.size)).to_integer()
  @scaled_total(possible, feature).to_integer().divide_to_float(divisor)
    else panic("an average is between 1 and the number of species")
}

fn Odds.scaled_total(self, possible: [Size], feature: Size) -> Nat {
  column = @columns[feature]
  var having = List.filled(column.form_count, 0), without_data = 0
  for species in possible {
    forms = column.cells[species]
    if forms.is_empty() { without_data += 1 }
    for form in forms { having[form] += 1 }
  }

  // A species adds a fraction, whose denominator is its number of forms.
  var numerators = Map<Size, Int>()
  for species in possible {
    forms = column.cells[species]
    if forms.is_empty() {
      numerators.get_or_insert(1, 0) += possible.size
    } else {
      numerators.get_or_insert(forms.size, 0) += forms.sum(form => having[form] + without_data)
    }
  }

  var total = Nat.zero()
  for denominator, numerator in numerators {
    share = @scale.div_rem(to_nat(denominator)) else panic("no denominator is 0")
    total = total.add(share.quotient.mul(to_nat(numerator)))
  }

  total
}

fn to_nat(count: Int) -> Nat { Nat.from_u64(u64(count)) }
