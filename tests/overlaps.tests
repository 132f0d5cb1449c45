// Rows in any order, which overlap, have holes and repeat, against a plain model of memory.
import hexdump { Conflict, read }

// With so few addresses and letters, rows often overlap, and often agree where they do.
type Small = Int where 0 <= it < 12
type Letter = a | b
data Row { address: Small, letters: [Letter; 4], hole: u8?, repeats: Small? }

// What a line says about an address. Its unbroken stretch of bytes begins at `start`.
data Statement { line: Int, start: Int, address: Int, byte: u8 }

data Model {
  lines: List<Text> = [],
  statements: List<Statement> = [],
  start: Int = 99,
  end: Int = 0,
}

fn Model.add(edit self, row: Row) {
  hole = row.hole.map(pick => Int(pick) % 4)
  bytes = row.letters.map(letter => letter.name[0])
  groups = List.filled_by(4, i => if i == hole { "??" } else { bytes[i].hex(2) })
  @lines.push("0x{row.address.hex(2)}: {groups.join(" ")}  |{bytes.utf8_lossy()}|")
  line = @lines.size
  var start: Int = row.address, end = row.address + 4
  for i, byte in bytes {
    address = row.address + i
    if i == hole {
      start = address + 1
    } else {
      @statements.push(Statement { line, start, address, byte })
    }
  }

  if hole is none and row.repeats is some(count) {
    for i in 0..count {
      @statements.push(Statement { line, start: end, address: end + i, byte: bytes[i % 4] })
    }

    end += count
    @lines.extend(["*", "0x{end.hex(2)}:"])
  }

  @start = min(@start, row.address)
  @end = max(@end, end)
}

fn model_of(rows: [Row]) -> Model {
  var model = Model {}
  for row in rows { model.add(row) }
  model
}

fn Model.kept(self, address: Int) -> u8? {
  @statements.filter(said => said.address == address).min_by(said => (said.start, said.line))?.byte
}

type Rows = List<Row> where 1 <= it.size <= 8

test "the stretch that starts lowest is kept, and after that the earlier line" (rows: Rows) {
  model = model_of(rows)
  dump = read(model.lines.join("\n"))
  for address in 0..32 {
    found = dump.runs.filter_map(run => run.bytes.get(Int(address - run.address))).first()
    expect found == model.kept(address)
    is_missing = found is none and model.start <= address < model.end
    expect dump.gaps.any(gap => gap.start <= address < gap.end) == is_missing
  }
}

test "each stretch that differs from what's kept is a conflict, where it first does" (rows: Rows) {
  model = model_of(rows)
  var losers = model.statements.filter(said => said.byte != model.kept(said.address))
  losers.dedup_by(said => (said.line, said.start))
  conflicts = read(model.lines.join("\n")).conflicts
  expect conflicts.sorted_by(conflict => (conflict.line, conflict.address))
    == losers.map(said => Conflict { line: said.line, address: said.address })
}
