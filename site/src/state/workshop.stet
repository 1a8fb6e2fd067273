// The row that's on the leg, and the ways to change it.
import ../rules/cutter { cut }
import ../rules/row { Row }
import ../rules/tune { parse }

const first_row = cut(parse("C C G G A A G - F F E E D D C -")).row

pub var row: Row = first_row
