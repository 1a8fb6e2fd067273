// The row that's on the leg, and the ways to change it.
import ../rules/cutter { cut }
import ../rules/row { Row }
import ../rules/songbook { Song }
import ../rules/tune { parse }

const first_row = cut(parse(Song.twinkle.notes)).row

pub var row: Row = first_row

pub fn replace_row(new_row: Row) { @row = new_row }
