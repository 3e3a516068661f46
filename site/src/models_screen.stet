// The supervisor's list of models, and the form that adds one.
import editing { Draft }
import icons { Icon }
import messages
import router
import ../../src/models { Details, Model }
import ./layout { Shell }
import ./model_fields { ModelFields }
import ./staircase { Staircase }

table Say               | text: Literal? {
  title                 | `Models`
  intro                 | `Each model has a ladder of rates, which steps down as a worker gains practice.`
  no_models             | `There are no models yet. Add one, and assemblers can hand in their sheets.`
  new_model             | `New model`
  add                   | `Add this model`
  retired               | `Retired`
  cancel                | `Cancel`
  break_rule(days: Int) | `Back one step after {days} days away`
}

Say is translated

view ModelsScreen() at "/models" in Shell {
  live all_models = await Server.models.list()

  <title>{say(:title)}</title>
  <header>
    <hgroup><h1>{say(:title)}</h1><p>{say(:intro)}</p></hgroup>
    <a class="button primary" href="/models/new"><Icon name={icons.plus}/>{say(:new_model)}</a>
  </header>
  if @all_models.is_empty() { <p class="empty">{say(:no_models)}</p> }
  <div class="cards">
    for model in @all_models.sorted_by(it => it.details.is_retired) { <ModelCard model={model}/> }
  </div>
}

view ModelCard(model: Model) {
  <article class="card stack">
    <div class="row">
      <h2><a href="/models/{model.id}">{model.details.name}</a></h2>
      if model.details.is_retired { <span class="badge end">{say(:retired)}</span> }
    </div>
    <Staircase ladder={model.details.ladder}/>
    <small class="muted">{say(:break_rule(model.details.ladder.break_days))}</small>
  </article>
}

view NewModelScreen() at "/models/new" in Shell {
  var draft = Draft<Details>.blank().preset((edit new) => {
    _ = new.ladder.steps.add()
    new.ladder.break_days.set(30)
  })

  <title>{say(:new_model)}</title>
  <h1>{say(:new_model)}</h1>
  <form
    class="card full"
    edits={edit @draft}
    key={1}
    on.submit={
      _ = await Server.models.add(form)
      router.push("/models")
    }
  >
    <ModelFields details={edit @draft}/>
    <footer>
      <button class="primary">{say(:add)}</button>
      <button type="button" on.click={router.push("/models")}>{say(:cancel)}</button>
    </footer>
  </form>
}
