// The ship that the officer is dealing with.
import ./session

var chosen: Int? = none

// This is none once she has left the chart.
pub live contact = if @chosen is some(id) { session.ahead.contact(id) } else { none }

pub fn choose(id: Int) { @chosen = id }
pub fn close() { @chosen = none }
