// The dialog that shows the logbook.
import fields
import icons { Icon }
import extra/data_table { Query }
import widgets/dialog
import ./account { AccountFigures }
import ./logbook { Entry, Logbook }
import ./play
import ./town { Side }

// The table's cells are drawn from the entries, so a row is just a place in the logbook.
data Line { index: Int }
Line is fields.Fields

pub view LogbookSheet(on.go_back: Entry, on.close) {
  live book = Logbook(play.game.town)
  live lines = List.filled_by(@book.entries.size, index => Line { index })
  live columns = [
    data_table.column("builder", "Builder", has_data: false),
    data_table.column("word", "Word", has_data: false),
    data_table.column("wasted", "Wasted", has_data: false),
    data_table.column("cost", "Cost the other", has_data: false),
    data_table.actions_column("Go back", width: 84),
  ]

  // Every row is on the one page.
  live query = Query { page_size: max(1, @lines.size) }
  live table = data_table.table(@lines, line => "{line.index}", @columns, @query)

  <dialog.Sheet side={:right} class="logbook" aria-label="Logbook" on.close={on.close()}>
    <div class="heading">
      <h2>"Logbook"</h2>
      <button on.click={on.close()}>"Close"</button>
    </div>
    // With the focus here, the arrow keys scroll.
    <div class="leaves" tabindex="0" autofocus role="region" aria-label="Accounts and moves">
      <div class="accounts">
        for side in Side.all {
          <AccountFigures account={@book.account(side)} side={side} title={name_of(side)}/>
        }
      </div>
      <data_table.Table
        table={@table}
        class="moves"
        label="Moves"
        empty="Nothing has been built on the ground floors yet."
        cards={false}
      >
        view cell(line, field) {
          if @book.entries.get(line.index) is some(entry) {
            <Cell entry={entry} field={field} on.go_back={on.go_back(entry)}/>
          }
        }
      </data_table.Table>
    </div>
  </dialog.Sheet>
}

fn name_of(side: Side) -> Text {
  if side == :player { "You" } else { play.game.rival.title }
}

view Cell(entry: Entry, field: Str, on.go_back) {
  match field {
    "builder" => <span class="by-{entry.side.name}" class.costly={entry.is_costly()}>
      {name_of(entry.side)}
    </span>
    "word" => if entry.word is some(word) { <b>{word.text()}</b> } else { "Topped out" }
    "wasted" => if entry.word is none {
      <Loss text="Gave up {entry.given_up}"/>
    } else if entry.wasted > 0 {
      <Loss text={entry.wasted.with_noun("floor", "floors")}/>
    } else {
      <span class="no-loss">"None"</span>
    }
    "cost" => if entry.cost_to_other > 0 {
      <Loss text="A floor"/>
    } else {
      <span class="no-loss">"Nothing"</span>
    }
    else => if entry.side == :player {
      <button class="small" aria-label="Go back to before {entry.deed()}" on.click={on.go_back()}>
        "Go back"
      </button>
    }
  }
}

view Loss(text: Str) {
  <strong class="loss"><Icon name={icons.arrow_big_down}/>{text}</strong>
}
