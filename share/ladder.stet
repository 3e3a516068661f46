// A model's ladder of rates, which starts high and steps down as a worker gains practice.

pub type Yuan = Decimal(2)

// A form shows the message that follows each `where`.
pub type Rate = Yuan where 0.01 <= it <= 10_000, "Enter a rate from 0.01 to 10,000 yuan."
pub type Units = Int where 1 <= it <= 9_999, "Enter a whole number from 1 to 9,999."
pub type BreakDays = Int where 2 <= it <= 730, "Enter a number of days from 2 to 730."

pub const max_steps = 6

pub data Step { units: Units, rate: Rate }

// Every unit after the learning `steps` pays the `standard_rate`. Someone who comes back to the
// model `break_days` or more after they last built it moves back one step.
pub data Ladder { steps: List<Step>, standard_rate: Rate, break_days: BreakDays }
  where 1 <= steps.size <= max_steps, "A ladder has from one to six learning steps.",
    steps_down(steps, standard_rate), "Each step has to pay less than the one before it."

fn steps_down(steps: [Step], standard_rate: Rate) -> Bool {
  steps.all(step => step.rate > standard_rate)
    and every i in 1..steps.size { steps[i].rate < steps[i - 1].rate }
}
