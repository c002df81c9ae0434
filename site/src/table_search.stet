// A data_table that matches typed words as the rest of the app does. It takes no matcher, but it
// does find any row that has the very text that was typed. So a row that matches is given that
// text, in a field that's searched but not shown.
import fields
import extra/data_table { Column, Query }
import ../../share/names { Search }

// A column's field begins with "row.", as in "row.name". One column has to say that it
// `also_shows: ["found_by"]`.
pub data Searched<T> { row: T, found_by: Text }

pub Searched<T: fields.Fields> is fields.Fields

// `cells_of` gives the texts of a row that are searched.
pub helper searchable<T: fields.Fields + Owned + Copy>(
  rows: List<T>,
  id_of: fn(T) -> Text,
  cells_of: fn(T) -> List<Text>,
  columns: [Column],
  default_sort: Str,
  first_query: Query = Query {},
) {
  var query = first_query

  // To simplify a thousand rows at each keystroke would be slow.
  live plain = rows.map(row => names.simplified(cells_of(row).join(" ")))
  live search = Search.in_table(@query.search)

  live searched = List.filled_by(rows.size, index => Searched {
    row: rows[index],
    found_by: if @search.finds_simplified(@plain[index]) { @query.search } else { "" },
  })

  pub live table = data_table.table(
    @searched,
    it => id_of(it.row),
    columns,
    @query,
    default_sort: default_sort,
    on.query: @query = value,
  )
}
