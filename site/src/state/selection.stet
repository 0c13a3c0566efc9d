// The piece that's selected, and the container that's chosen.
import ../sea/container { Color, Container }
import ../sea/editing { Piece }
import ./history { Input }
import ./workbench

pub var selected: Piece? = none

// The container that was last placed or clicked in this sea. It may have gone since.
var picked: Color? = none

pub live chosen = workbench.chart.containers.first_where(it => it.color == @picked)
  else workbench.chart.containers[0]

pub fn select(piece: Piece?) {
  @selected = piece
  if piece is :container(color) { @picked = color }
}

// A container that's selected is always the chosen one, so Remove can't take another by surprise.
pub fn choose(color: Color) {
  @picked = color
  if @selected is :container(_) { @selected = :container(color) }
}

pub fn forget_choice() { @picked = none }

pub fn remove_selected() {
  piece = @selected else return
  @selected = none
  workbench.change(chart => editing.remove(edit chart, piece))
}

pub fn preview_chosen(make_change: fn(edit Container)) {
  workbench.preview(chart => chart.change_container(@chosen.color, make_change))
}

pub fn change_chosen(make_change: fn(edit Container), input: Input = :single) {
  preview_chosen(make_change)
  workbench.keep_preview(input: input)
}
