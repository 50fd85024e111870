// Every bill of the evening, in a table that can be sorted.
import fields
import extra/data_table
import ../rules/bill { Bill }
import ./words { farewell_text, rupees }

data Entry { name: Text, left: Text, eaten: Int, wasted: Int, amount: Int, tip: Int }
Entry is fields.Fields

fn entry_for(bill: Bill) -> Entry {
  Entry {
    name: bill.person.title,
    left: farewell_text(bill.farewell),
    eaten: bill.eaten,
    wasted: bill.wasted,
    amount: bill.amount,
    tip: bill.tip,
  }
}

pub view Ledger(bills: List<Bill>) {
  live columns = [
    data_table.column("name", "Name"),
    data_table.column("eaten", "Ate", numeric: true),
    data_table.column("wasted", "Soggy", numeric: true),
    data_table.column("amount", "Bill", numeric: true),
    data_table.column("tip", "Tip", numeric: true),
    data_table.column("left", "How they left"),
  ]
  live table = data_table.table(bills.map(entry_for), entry => entry.name, @columns)

  <data_table.Table table={@table} label="The evening's bills" class="ledger">
    view cell(entry, field) {
      match field {
        "amount" => "{rupees(entry.amount)}"
        "tip" => "{rupees(entry.tip)}"
        else => "{@table.cell_text(entry, field)}"
      }
    }
  </data_table.Table>
}
