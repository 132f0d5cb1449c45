// Works out a dump's byte order and how it draws its previews, from the rows that agree with each.
import ./finding { Finding }
import ./preview { ByteOrder, Style, reordering_keeps_cells, styles }
import ./rows { Row }

pub data Notation { order: Finding<ByteOrder>, style: Style }

pub fn find_notation(rows: [Row], given_order: ByteOrder?) -> Notation {
  claim is_fairly_marked(result.order, rows, given_order)

  big = weigh(rows, :big)
  little = weigh(rows, :little)
  order = choose_order(big.support, little.support, given_order)
  Notation { order, style: if order.value() == :big { big.style } else { little.style } }
}

// With no more support for one order than the other, the bytes are left as they were printed.
fn choose_order(big: Int, little: Int, given: ByteOrder?) -> Finding<ByteOrder> {
  if given is some(order) { return :given(order) }
  if big == little {
    :assumed(:big)
  } else if big > little {
    :inferred(:big)
  } else {
    :inferred(:little)
  }
}

// The style that suits a byte order best, and how many checks the rows pass with the two.
data Evidence { style: Style, support: Int }

fn weigh(rows: [Row], order: ByteOrder) -> Evidence {
  claim styles.has(result.style) and result.support == checks_passed(rows, order, result.style)
  claim every style in styles { checks_passed(rows, order, style) <= result.support }

  var agreeing = List.filled(styles.size, 0), padded_with_zeros = 0
  for at, row in rows {
    invariant every j in 0..styles.size {
      agreeing[j] == count_agreeing(rows[..at], order, styles[j])
    }

    cells = row.cells(order)
    if cells.size < row.printed.size { padded_with_zeros += 1 }
    for i, style in styles {
      if row.supports(cells, style) { agreeing[i] += 1 }
    }
  }

  best = agreeing.find_min_by(count => -count) else panic("there are styles")
  Evidence { style: styles[best], support: agreeing[best] + padded_with_zeros }
}

// The claims above are written in these terms.

// An order is inferred only if the rows pass more checks with it than they can with the other.
pub spec fn is_fairly_marked(finding: Finding<ByteOrder>, rows: [Row], given: ByteOrder?) -> Bool {
  match finding {
    :given(order) => given == order
    :inferred(order) => given is none and is_favored(order, rows)
    :assumed(order) => given is none
      and order == :big
      and not is_favored(:big, rows)
      and not is_favored(:little, rows)
  }
}

spec fn is_favored(order: ByteOrder, rows: [Row]) -> Bool {
  other: ByteOrder = if order == :big { :little } else { :big }
  any style in styles {
    every rival in styles {
      checks_passed(rows, order, style) > checks_passed(rows, other, rival)
    }
  }
}

spec fn checks_passed(rows: [Row], order: ByteOrder, style: Style) -> Int {
  count_agreeing(rows, order, style) + count_padded(rows, order)
}

spec fn count_agreeing(rows: [Row], order: ByteOrder, style: Style) -> Int {
  rows.count(row => row.supports(row.content(order), style))
}

spec fn count_padded(rows: [Row], order: ByteOrder) -> Int {
  rows.count(row => row.content(order).size < row.printed.size)
}

// The digits alone never pass for evidence, whatever they are.
pub proof fn bare_data_favors_no_order(rows: [Row], order: ByteOrder) {
  require every row in rows { row.preview.size == 0 and row.padding is none }
  claim not is_favored(order, rows)

  prove every style in styles {
    checks_passed(rows, :big, style) == checks_passed(rows, :little, style)
  } by {
    prove every row in rows {
      style.agrees(row.content(:big), row.preview)
        == style.agrees(row.content(:little), row.preview)
    } by {
      reordering_keeps_cells(row.printed, row.group_size)
    }
  }
}
