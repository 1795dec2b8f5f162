import fields
import extra/data_table

// A table's page controls, which show while it has more rows than a page holds. That goes by the
// size that the reader has chosen, unless `usual_size` is given. Then the controls stay, so a page
// that's been made long enough for every row can be shortened again.
pub view Pager<T: fields.Fields + Owned + Copy>(
  table: data_table.table<T>,
  label: Str,
  usual_size: Int? = none,
) {
  if table.records.size > (usual_size else table.shown_query.page_size) {
    <data_table.Footer table={table} label={label}/>
  }
}
