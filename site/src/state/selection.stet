// The timber that's selected.
import ../rules/rows { Row }
import ./workshop

var number: Int? = none

pub live timber = workshop.plan.order.timbers.first_where(it => it.number == @number)
pub live blank = if @number is some(number) { workshop.tally.blank_of(number) } else { none }

pub fn is_in(row: Row) -> Bool { @number is some(number) and row.has(number) }

pub fn select(chosen: Int?) { @number = chosen }
