// The cheapest way to build an order, and how everyone else compares.
import fields
import locale
import messages
import extra/data_table
import ../../share/ladder { Yuan }
import ../../src/orders { Quote }
import ./format { yuan, yuan_or_dash }
import ./pay_bar { Legend, PayBar }
import ./receipt { Workings }

table Say              | text: Literal? {
  cheapest             | `Cheapest`
  tied(count: Int)     | `{count, plural, one {# other costs} other {# others cost}} the same.`
  saving(amount: Text) | `That's {amount} less than the most expensive.`
  assemblers           | `Assemblers`
  no_assemblers        | `There are no assemblers yet. An admin can invite them on the People screen.`
  worker               | `Assembler`
  bar                  | `Standard pay and extra`
  cost                 | `Cost`
  more                 | `Over the cheapest`
  built                | `Built so far`
  days                 | `Days at their pace`
  after_break          | `After a break`
}

Say is translated

pub view Quotes(all_quotes: List<Quote>) {
  if all_quotes.first() is some(best) {
    <Cheapest best={best} all_quotes={all_quotes}/>
    <QuoteTable all_quotes={all_quotes}/>
    <Legend/>
  } else {
    <p class="empty">{say(:no_assemblers)}</p>
  }
}

view Cheapest(best: Quote, all_quotes: List<Quote>) {
  live tied = all_quotes.count(quote => quote.cost == best.cost) - 1
  live saving = (all_quotes.last()?.cost else best.cost) - best.cost

  <article class="card columns cheapest">
    <div>
      <span class="badge success">{say(:cheapest)}</span>
      <h2>"{best.worker} · {yuan(best.cost)}"</h2>
      if @tied > 0 { <p class="muted">{say(:tied(@tied))}</p> }
      if @saving > 0 { <p class="muted">{say(:saving(yuan(@saving)))}</p> }
    </div>
    <div class="workings"><Workings price={best.price}/></div>
  </article>
}

data Row {
  id: Text,
  worker: Text,
  cost: Yuan,
  extra: Yuan,
  built: Int,
  days: Int?,
  is_after_break: Bool,
}

Row is fields.Fields

fn Row.new(quote: Quote) -> Row {
  Row {
    id: quote.worker_id,
    worker: quote.worker,
    cost: quote.cost,
    extra: quote.price.extra(),
    built: quote.units_built,
    days: quote.days_needed,
    is_after_break: quote.price.days_away is not none,
  }
}

view QuoteTable(all_quotes: List<Quote>) {
  live lowest = all_quotes.first()?.cost else 0
  live highest = all_quotes.last()?.cost else 0
  live columns = [
    data_table.column("worker", say(:worker), cell_class: "wrap"),
    data_table.column("bar", say(:bar), width: 240, cell_class: "wide-only", has_data: false),
    data_table.column("cost", say(:cost), cell_class: "card-top"),
    data_table.column("more", say(:more), numeric: true, has_data: false),
    data_table.column("built", say(:built)),
    data_table.column("days", say(:days)),
  ]
  live rows = all_quotes.map(quote => Row(quote))
  live table = data_table.table(@rows, row => row.id, @columns, default_sort: "cost")

  <data_table.Table class="in-pane" table={@table} label={say(:assemblers)}>
    view cell(row, field) {
      match field {
        "worker" => {
          <span class="worker">{row.worker}</span>
          if row.is_after_break { " " <span class="badge warning">{say(:after_break)}</span> }
        }
        "bar" => <PayBar pay={row.cost} extra={row.extra} most={@highest}/>
        "cost" => <b>{yuan(row.cost)}</b>
        "more" => "{yuan_or_dash(row.cost - @lowest)}"
        "built" => "{locale.number(row.built)}"
        else => "{row.days.map(days => locale.number(days)) else "–"}"
      }
    }
  </data_table.Table>
  if @table.page_count > 1 { <data_table.Footer table={@table}/> }
}
