// One model, where a supervisor changes its rates and sees what they used to be.
import editing { Draft }
import messages
import widgets/toasts
import ../../share/ladder { Ladder }
import ../../src/models { RateChange }
import ../../src/review
import ./counting { how_many }
import ./format { factory_time, yuan }
import ./layout { Shell }
import ./model_fields { ModelFields }

table Say                         | text: Literal? {
  intro                           | `A change of rates never alters work that has already been accepted.`
  reaches(work: Text, count: Int) | `New rates will also apply to {work} that {count, plural, one {is} other {are}} waiting. To pay the old rates, accept first.`
  retired                         | `Retired: no longer offered on sheets`
  save                            | `Save changes`
  saved                           | `The changes are saved.`
  history                         | `History of rates`
  long_break(days: Int)           | `Long break: {days} days`
}

Say is translated

view ModelScreen(id: Text) at "/models/{id}" in Shell {
  live model = await Server.models.one(id)
  live changes = await Server.models.rate_changes(id)
  live reached = await Server.review.waiting_with_model(id)
  var draft = Draft.of(@model.details)

  <title>{@model.details.name}</title>
  <header><hgroup><h1>{@model.details.name}</h1><p>{say(:intro)}</p></hgroup></header>
  <form
    class="card full"
    edits={edit @draft}
    key={id}
    on.submit={
      await Server.models.update(id, form)
      toasts.show(say(:saved), kind: :success)
    }
  >
    <ModelFields details={edit @draft}/>
    <label><input type="checkbox" checked={edit @draft.is_retired}/> {say(:retired)}</label>
    if @reached.total() > 0 {
      <p class="alert">{say(:reaches(how_many(@reached), @reached.total()))}</p>
    }
    <footer><button class="primary">{say(:save)}</button></footer>
  </form>
  <section>
    <h2>{say(:history)}</h2>
    <ul class="list history">
      for change in @changes { <ChangeRow change={change}/> }
    </ul>
  </section>
}

view ChangeRow(change: RateChange) {
  <li>
    <div>{in_brief(change.ladder)} <small>"{change.by}, {factory_time(change.at)}"</small></div>
    <span class="muted">{say(:long_break(change.ladder.break_days))}</span>
  </li>
}

fn in_brief(ladder: Ladder) -> Text {
  steps = ladder.steps.map(step => "{step.units} × {yuan(step.rate)}")
  "{steps.join(" → ")} → {yuan(ladder.standard_rate)}"
}
