// A model's ladder of rates, which starts high and steps down as a worker gains practice.

pub type Yuan = Decimal(2)

// A form shows the message that follows each `where`.
pub type Rate = Yuan where 0.01 <= it <= 10_000, "Enter a rate from 0.01 to 10,000 yuan."
pub type Units = Int where 1 <= it <= 9_999, "Enter a whole number from 1 to 9,999."
pub type Built = Int where 0 <= it <= 9_999, "Enter a whole number from 0 to 9,999."
pub type BreakDays = Int where 2 <= it <= 730, "Enter a number of days from 2 to 730."

pub const max_steps = 6

pub data Step { units: Units, rate: Rate }

// Every unit after the learning `steps` pays the `standard_rate`. Someone who comes back to the
// model `break_days` or more after they last built it moves back one step.
pub data Ladder { steps: List<Step>, standard_rate: Rate, break_days: BreakDays }
  where 1 <= steps.size <= max_steps, "A ladder has from one to six learning steps.",
    steps_down(steps, standard_rate), "Each step has to pay less than the one before it."

fn steps_down(steps: [Step], standard_rate: Rate) -> Bool {
  steps.all(step => step.rate > standard_rate)
    and every i in 1..steps.size { steps[i].rate < steps[i - 1].rate }
}

// ## Climbing
// A worker's place on a ladder is their *practice*, which is how many units they have behind them.
// Steps are numbered from 0, and the standard rate is the one after the last learning step.

// No ladder is longer than this, so there's no need to count further.
pub const full_practice = max_steps * 9_999

pub type Practice = Int where 0 <= it <= full_practice

// The units of one day or one order that fall on one step.
pub data Part { step: Size, units: Units, rate: Rate }

pub fn Part.pay(self) -> Yuan { @rate * @units }
pub fn pay_of(parts: [Part]) -> Yuan { parts.sum(part => part.pay()) }

// The practice that it takes to reach a step.
pub fn Ladder.start_of(self, step: Size) -> Int {
  require step <= @steps.size

  @steps[..step].sum(passed => passed.units)
}

// The other claims go by `start_of`, so this says what it has to be.
pub proof fn each_step_is_as_long_as_it_says(ladder: Ladder) {
  claim ladder.start_of(0) == 0
  claim every i, step in ladder.steps { ladder.start_of(i + 1) == ladder.start_of(i) + step.units }

  // Counting no further than `full_practice` never keeps anyone on a learning step.
  claim ladder.start_of(ladder.steps.size) <= full_practice
}

pub fn Ladder.rate_of(self, step: Size) -> Rate { @steps.get(step)?.rate else @standard_rate }

// The step that the next unit is on.
pub fn Ladder.step_at(self, practice: Size) -> Size {
  claim result <= @steps.size and @start_of(result) <= practice
  claim result == @steps.size or practice < @start_of(result + 1)

  for step in 0..@steps.size {
    if practice < @start_of(step + 1) { return step }
  }

  @steps.size
}

// Divides a run of units among the steps that they fall on.
pub fn Ladder.split(self, practice: Practice, units: Units) -> List<Part> {
  claim never panics

  // Every unit is paid once.
  claim result.sum(part => part.units) == units

  // The parts follow one another, and each lies wholly on its step and has that step's rate.
  claim every i, part in result {
    @holds(part, practice + result[..i].sum(earlier => earlier.units))
  }

  // No unit pays less than the standard rate, or more than the top of the ladder.
  claim every part in result { @standard_rate <= part.rate <= @steps[0].rate }

  var parts = List<Part>(), reached = practice
  end = practice + units
  while reached < end {
    step = @step_at(reached)
    part_end = if step < @steps.size { min(end, @start_of(step + 1)) } else { end }
    parts.push(Part { step, units: part_end - reached, rate: @rate_of(step) })
    reached = part_end
  }

  parts
}

spec fn Ladder.holds(self, part: Part, practice: Int) -> Bool {
  part.units >= 1
    and part.step <= @steps.size
    and @start_of(part.step) <= practice
    and if part.step < @steps.size {
      practice + part.units <= @start_of(part.step + 1) and part.rate == @steps[part.step].rate
    } else {
      part.rate == @standard_rate
    }
}

// The practice that's left after a long break. Someone on the first step starts that step again.
pub fn Ladder.step_back(self, practice: Practice) -> Practice {
  claim never panics
  claim @step_at(result) == max(@step_at(practice) - 1, 0)
  claim result == @start_of(@step_at(result))

  // A break never costs a worker anything: it doesn't move them on, or lower their rate.
  claim result <= practice
  claim @rate_of(@step_at(result)) >= @rate_of(@step_at(practice))

  @start_of(max(@step_at(practice) - 1, 0))
}
