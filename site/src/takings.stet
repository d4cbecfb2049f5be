// The table of the drops that each of a run's purses paid and took.
import fields
import extra/data_table { Query }
import ./run { Account, day_of, week_of }

data Line { week: Size, purse: Text, paid: Size, took: Size }
Line is fields.Fields

// It's lazy since the table's code would make the first download half as large again.
pub lazy view Takings(accounts: List<Account>) {
  live lines = List.filled_by(accounts.size, purse => Line {
    week: week_of(purse),
    purse: day_of(purse).title,
    paid: accounts[purse].paid,
    took: accounts[purse].took,
  })

  live columns = [
    data_table.column("week", "Week", sortable: false),
    data_table.column("purse", "Purse", sortable: false),
    data_table.column("paid", "Paid", sortable: false, numeric: true),
    data_table.column("took", "Took", sortable: false, numeric: true),
  ]
  live one_page = Query { page_size: accounts.size }
  live table = data_table.table(@lines, line => "{line.week} {line.purse}", @columns, @one_page)

  <data_table.Table
    table={@table}
    label="Drops paid and taken"
    cards={false}
    class="takings light"
  />
}
