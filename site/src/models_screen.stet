// The supervisor's list of models.
import locale
import messages
import ../../src/models { Model }
import ./layout { Shell }

table Say   | text: Literal? {
  title     | `Models`
  intro     | `Each model has a ladder of rates, which steps down as a worker gains practice.`
  no_models | `There are no models yet. Add one, and assemblers can hand in their sheets.`
}

Say is translated

view ModelsScreen() at "/models" in Shell {
  live all_models = await Server.models.list()

  <title>{say(:title)}</title>
  <header><hgroup><h1>{say(:title)}</h1><p>{say(:intro)}</p></hgroup></header>
  if @all_models.is_empty() { <p class="empty">{say(:no_models)}</p> }
  <div class="cards">
    for model in @all_models { <ModelCard model={model}/> }
  </div>
}

view ModelCard(model: Model) {
  live ladder = model.details.ladder
  live rates = @ladder.steps.map(step => step.rate) + [@ladder.standard_rate]

  <article class="card stack">
    <h2>{model.details.name}</h2>
    <p>{@rates.map(rate => locale.money(rate, "CNY")).join(" → ")}</p>
  </article>
}
