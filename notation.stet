// Works out a dump's byte order and how it draws its previews, from the rows that agree with each.
import ./finding { Finding }
import ./preview { ByteOrder, Style, styles }
import ./rows { Row }

pub data Notation { order: Finding<ByteOrder>, style: Style }

pub fn find_notation(rows: [Row], given_order: ByteOrder?) -> Notation {
  big = weigh(rows, :big)
  little = weigh(rows, :little)
  order = choose_order(big.support, little.support, given_order)
  Notation { order, style: if order.value() == :big { big.style } else { little.style } }
}

// With no more support for one order than the other, the bytes are left as they were printed.
fn choose_order(big: Int, little: Int, given: ByteOrder?) -> Finding<ByteOrder> {
  if given is some(order) { return :given(order) }
  if big == little {
    :assumed(:big)
  } else if big > little {
    :inferred(:big)
  } else {
    :inferred(:little)
  }
}

// The style that suits a byte order best, and how many checks the rows pass with the two.
data Evidence { style: Style, support: Int }

fn weigh(rows: [Row], order: ByteOrder) -> Evidence {
  var agreeing = List.filled(styles.size, 0), padded_with_zeros = 0
  for row in rows {
    cells = row.cells(order)
    if cells.size < row.printed.size { padded_with_zeros += 1 }
    for i, style in styles {
      if style.agrees(cells, row.preview) { agreeing[i] += 1 }
    }
  }

  best = agreeing.find_min_by(count => -count) else panic("there are styles")
  Evidence { style: styles[best], support: agreeing[best] + padded_with_zeros }
}
