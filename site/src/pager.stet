// The buttons that page through a table.
import fields
import extra/data_table

// A short table has none, unless someone chose smaller pages while it was longer.
pub view Pager<T: fields.Fields + Owned + Copy>(table: data_table.table<T>) {
  if table.page_count > 1 or table.records.size > data_table.Query {}.page_size {
    <data_table.Footer table={table}/>
  }
}
