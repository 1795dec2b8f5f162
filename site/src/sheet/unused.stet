// Finds what's written in a sheet and plays no part in the books, so that the page can say so.
import ./rows { Problem }

pub data Unused { key heading: Text, rows: List<Int> }

pub fn unused_cells(_text: Str) -> List<Unused> fails Problem { [] }
