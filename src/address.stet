// Where things are on the deck. 2:C5 is the well in slot 2, row C and column 5.

pub const slot_count = 12

pub type SlotNumber = Int where 1 <= it <= slot_count

// Both count from 0. An address can name more rows and columns than any labware has.
pub type Row = Int where 0 <= it < 26
pub type Column = Int where 0 <= it < 99

pub data Position { row: Row, column: Column }
pub data Address { slot: SlotNumber, position: Position }

pub Position is Shown {
  fn text(self) -> Text { "{Char('A' + u8(@row))}{@column + 1}" }
}

pub Address is Shown {
  fn text(self) -> Text { "{@slot}:{@position}" }
}

pub fn Address.rows_down(self, rows: Size) -> Address? {
  Address { ..self, position: Position { ..@position, row: try Row.of(@position.row + rows) } }
}

// A rectangle of wells, which includes both of its corners.
pub data Block { slot: SlotNumber, first: Position, last: Position }

pub spec fn Block.has(self, position: Position) -> Bool {
  @first.row <= position.row <= @last.row and @first.column <= position.column <= @last.column
}

// Column by column, as the robot works.
pub fn Block.positions(self) -> List<Position> {
  claim every position: Position { result.has(position) == @has(position) }

  var positions = List<Position>()
  for column in @first.column..=@last.column {
    for row in @first.row..=@last.row {
      invariant every each: Position {
        positions.has(each)
          == (@has(each) and (each.column < column or (each.column == column and each.row < row)))
      }

      positions.push(Position { row, column })
    }
  }

  positions
}
