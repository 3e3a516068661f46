// Where a supervisor asks who could build a new order most cheaply. The order is in the address, so
// it can be shared.
import calls
import editing { Draft }
import messages
import time { Date }
import ../../share/ladder { Units }
import ../../src/models
import ../../src/orders
import ./layout { DateCheck, Field, Shell }
import ./quotes { Quotes }

table Say   | text: Literal? {
  title     | `Plan an order`
  intro     | `See who could build it most cheaply, from where each assembler stands on the ladder.`
  model     | `Model`
  units     | `Units`
  start     | `Start date (today if blank)`
  no_models | `Add a model first.`
  bad_units | `Enter a whole number from 1 to 9,999.`
}

Say is translated

view OrdersScreen(
  edit model: Text = "",
  edit units: Int = 100,
  edit start: Date? = none,
) at "/orders" in Shell {
  live all_models = await Server.models.list()
  live on_offer = @all_models.filter(it => not it.details.is_retired)
  live chosen = @on_offer.first_where(it => it.id == @model)?.id else @on_offer.first()?.id else ""

  // A field that's tied to `units` would leave the last number there, for text that isn't one.
  // allow(unchecked-edit): an order is only in the address, where nobody else can change it.
  var typed_units = Draft.of(@units)

  <title>{say(:title)}</title>
  <header><hgroup><h1>{say(:title)}</h1><p>{say(:intro)}</p></hgroup></header>
  if @on_offer.is_empty() {
    <p class="empty">{say(:no_models)}</p>
  } else {
    // A form that edits needs a key to say which record it's for. There's only one order, so any
    // constant will do. The draft follows `units` when the address changes.
    <form class="order" edits={edit @typed_units} key={1} on.submit={}>
      <label>
        {say(:model)}
        <select value={@chosen} on.change={@model = value}>
          for it in @on_offer { <option value={it.id}>{it.details.name}</option> }
        </select>
      </label>
      <Field
        label={say(:units)}
        inputmode="numeric"
        value={edit @typed_units}
        on.input={if @typed_units.value() is some(typed) { @units = typed }}
      />
      <Field label={say(:start)} type="date" value={edit @start}/>
    </form>
    <DateCheck/>
    if @typed_units.value() is some(typed) and Units.of(typed) is some(count) {
      <Answer model_id={@chosen} units={count} start={@start}/>
    } else {
      <p class="empty">{say(:bad_units)}</p>
    }
  }
}

view Answer(model_id: Text, units: Units, start: Date?) {
  live latest = Server.orders.quotes(model_id, units, start)
  live shown = calls.keep_previous(@latest)

  if @latest.failure is some(refusal) {
    <p class="empty">{refusal.message}</p>
  } else if @shown.value is some(found) {
    <div class="stack" aria-busy={@shown.is_stale}><Quotes all_quotes={found}/></div>
  }
}
