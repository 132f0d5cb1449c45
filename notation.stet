// Works out how a dump draws its previews, from the rows that agree with each way.
import ./preview { Style, styles }
import ./rows { Row }

pub fn find_style(rows: [Row]) -> Style {
  styles.min_by(style => rows.count(row => not style.agrees(row.printed, row.preview)))
    else panic("there are styles")
}
