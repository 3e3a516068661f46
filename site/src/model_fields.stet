// The fields for a model's name and ladder, beside a drawing of what has been typed.
import editing { Draft }
import icons { Icon }
import messages
import ../../share/ladder { Ladder, max_steps }
import ../../src/models { Details }
import ./layout { Field }
import ./staircase { Staircase }

table Say               | text: Literal? {
  name                  | `Name`
  step_units(step: Int) | `Units on step {step}`
  step_rate(step: Int)  | `Rate on step {step} (¥)`
  add_step              | `Add a step`
  remove_step           | `Remove the last step`
  standard_rate         | `Standard rate (¥)`
  break_days            | `Long break (days)`
  break_hint            | `Every unit after the last step pays the standard rate. A worker who comes back after a long break moves back one step.`
  preview               | `What each unit pays`
  no_preview            | `Fill in the rates, each lower than the one before, to see the ladder.`
}

Say is translated

pub view ModelFields(edit details: Draft<Details>) {
  <div class="columns">
    <div class="stack">
      <Field label={say(:name)} value={edit @details.name} required autocomplete="off"/>
      <LadderFields ladder={edit @details.ladder}/>
    </div>
    <div class="stack preview">
      <h3>{say(:preview)}</h3>
      if @details.ladder.value() is some(typed) {
        <Staircase ladder={typed}/>
      } else {
        <p class="empty">{say(:no_preview)}</p>
      }
    </div>
  </div>
}

view LadderFields(edit ladder: Draft<Ladder>) {
  for i in 0..@ladder.steps.size {
    <div class="pair">
      <Field
        label={say(:step_units(i + 1))}
        inputmode="numeric"
        value={edit @ladder.steps[i].units}
        required
      />
      <Field
        label={say(:step_rate(i + 1))}
        inputmode="decimal"
        value={edit @ladder.steps[i].rate}
        required
      />
    </div>
  }
  <div class="row">
    <button
      type="button"
      class="small"
      disabled={@ladder.steps.size >= max_steps}
      on.click={_ = @ladder.steps.add()}
    >
      <Icon name={icons.plus}/>{say(:add_step)}
    </button>
    <button
      type="button"
      class="small ghost"
      disabled={@ladder.steps.size <= 1}
      on.click={_ = @ladder.steps.pop()}
    >
      {say(:remove_step)}
    </button>
  </div>
  <div class="pair">
    <Field
      label={say(:standard_rate)}
      inputmode="decimal"
      value={edit @ladder.standard_rate}
      required
    />
    <Field label={say(:break_days)} inputmode="numeric" value={edit @ladder.break_days} required/>
  </div>
  <small class="muted">{say(:break_hint)}</small>
}
