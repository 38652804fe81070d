// The log on the page: a card for the evening that has just ended, and a table of the latest.
import icons { Icon }
import extra/data_table
import ./cards { Card }
import ./controls/showing
import ./report { Account }
import ./rules/chimneys { Chimney }

pub view EntryCard(account: Account, good_in_a_row: Size) {
  <Card kind={:entry}>
    <h2>"Evening {account.evening} {if account.is_good { "was" } else { "wasn't" }} good"</h2>
    <dl>
      for chimney in Chimney.all {
        <div><dt>{chimney.title}</dt><dd>{account.counts[Int(chimney)].with_commas()}</dd></div>
      }
    </dl>
    <p>{account.summary()}</p>
    <Run length={good_in_a_row}/>
  </Card>
}

view Run(length: Size) { <p class="run">"Good evenings: {length} in a row"</p> }

// This isn't a dialog, which would cover the other panels while the world goes on.
pub view LogPanel(accounts: List<Account>, good_in_a_row: Size) {
  live columns = [plain_column("evening", "Evening"), plain_column("is_good", "Good")]
    + Chimney.all.map(
      chimney => data_table.column(chimney.name, chimney.title, numeric: true, has_data: false)
    )
    + [
      plain_column("on_wing", "On the wing"), plain_column("last_in", "Last in"),
      plain_column("stove", "Stove"),
    ]
  live table = data_table.table(accounts, account => "{account.evening}", @columns)

  <aside class="log">
    <header>
      <h2>"The log"</h2>
      <Run length={good_in_a_row}/>
      <button class="icon small ghost" aria-label="Close the log" on.click={showing.toggle_log()}>
        <Icon name={icons.x}/>
      </button>
    </header>
    <data_table.Table
      table={@table}
      label="The latest evenings"
      empty="No evening has ended yet."
      cards={false}
      class="pin-first"
    >
      view cell(account, field) { {cell_text(account, field)} }
    </data_table.Table>
  </aside>
}

// The newest evening always comes first, so no column sorts.
fn plain_column(field: Str, label: Str) -> data_table.Column {
  data_table.column(field, label, sortable: false)
}

fn cell_text(account: Account, field: Str) -> Text {
  if Chimney.from_name(field) is some(chimney) { return account.counts[Int(chimney)].with_commas() }
  match field {
    "evening" => "{account.evening}"
    "on_wing" => account.on_wing.with_commas()
    "last_in" => account.last_in else "–"
    "stove" => account.stove else "–"
    else => if account.is_good { "Yes" } else { "No" }
  }
}
