// Containers for tests to generate. A Container itself can't be generated inside another value,
// since its row never gets 16 boxes.
import ../music/rhythm { Length, Row }
import ../music/tuning { Pitch }
import ./container { Color, Container, Containers }
import ./point { Point }
import ./waters { CrackWidth }

pub data RowPlan { bits: u16, length: Length }

pub fn RowPlan.row(self) -> Row {
  Row { boxes: List.filled_by(16, box => (@bits >> box) & 1 == 1), length: @length }
}

pub data Plan { color: Color, at: Point, crack: CrackWidth, row: RowPlan, pitch: Pitch }

// One container for each color that's planned.
pub fn containers_from(plans: [Plan; 4]) -> Containers {
  Color.all.filter_map(color => {
    plan = try plans.first_where(it => it.color == color)
    some(Container {
      color,
      at: plan.at,
      crack: plan.crack,
      row: plan.row.row(),
      pitch: plan.pitch,
    })
  })
}
