// What the reader has chosen to look at.
import ../rules/totals { total }
import ./library

pub live months = library.books.months()
pub live last_month = @months.last() else panic("books always have some time in them")
pub live day = @last_month.last_day()

pub live trails = library.books.trails(@day)
pub live flow = total(@trails)
