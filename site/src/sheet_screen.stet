// An assembler's sheet for one day, which is today unless they choose another.
import form_state
import icons { Icon }
import locale
import messages
import time { Date }
import ../../src/sheets { RecentDay }
import ./accepted_day { AmendableDay }
import ./format { short_day }
import ./layout { DateCheck, Shell }
import ./receipt { stage_name, tone }
import ./sheet_form { SheetForm }

table Say                               | text: Literal? {
  today                                 | `Today's sheet`
  other_day(day: Text)                  | `Sheet for {day}`
  choose_day                            | `Work date`
  week                                  | `The last seven days`
  no_sheet                              | `No sheet`
  put_right(day: Text)                  | `Your sheet for {day} was returned. Put it right`
  returned_by(name: Text, reason: Text) | `{name} returned this sheet: {reason}`
  not_amended(day: Text)                | `The amendment to {day} was returned. See why`
  no_models                             | `There are no models yet. Ask your supervisor to add them.`
}

Say is translated

// With no `date` this is today's sheet. `opened` says which day that was, so that midnight can't
// change it while someone is typing.
view SheetScreen(edit date: Date? = none, edit opened: Date? = none) at "/sheet" in Shell {
  live day = await Server.sheets.day(@date else @opened)
  live title = if @day.date == @day.today {
    say(:today)
  } else {
    say(:other_day(short_day(@day.date)))
  }

  task follow_today {
    run while @date is none and @opened != @day.today
    restart on @day.entry, @day.today

    if @opened is not none {
      await sleep(500ms)  // After a reload, the page first has to put back what was typed.
      if form_state.is_dirty("sheet") or form_state.is_dirty("amendment") { return }
    }

    @opened = @day.today
  }

  <title>{@title}</title>
  <header>
    <hgroup><h1>{@title}</h1><p>{locale.date(@day.date, :full)}</p></hgroup>
    // `@day` lags behind the keys, so showing its date would undo what has been typed since.
    <input
      type="date"
      aria-label={say(:choose_day)}
      max="{@day.today}"
      value={@date else @day.date}
      on.change={(@date, @opened) = (value, none)}
    />
  </header>
  <nav class="week" aria-label={say(:week)}>
    for recent in @day.week {
      <DayLink day={recent} is_current={recent.date == @day.date}/>
    }
  </nav>
  for returned in @day.to_put_right key returned {
    <p class="alert danger">
      <a href="/sheet?date={returned}">{say(:put_right(short_day(returned)))}</a>
    </p>
  }
  for returned in @day.not_amended key returned {
    <p class="alert warning">
      <a href="/sheet?date={returned}">{say(:not_amended(short_day(returned)))}</a>
    </p>
  }
  <DateCheck/>
  if @day.accepted is some(accepted) {
    <AmendableDay key={@day.date} day={accepted}/>
  } else if @day.closed_because is some(reason) {
    <p class="empty">{messages.translate(reason)}</p>
  } else if @day.entry.counts.is_empty() {
    <p class="empty">{say(:no_models)}</p>
  } else {
    if @day.sheet is some(sheet) and sheet.decision is some(decision) {
      <p class="alert danger">{say(:returned_by(decision.by, sheet.returned_for else ""))}</p>
    }
    <SheetForm key={@day.date} day={@day}/>
  }
}

view DayLink(day: RecentDay, is_current: Bool) {
  live state = day.stage.map(stage_name) else say(:no_sheet)

  <a
    href="/sheet?date={day.date}"
    aria-label="{short_day(day.date)}: {@state}"
    aria-current={if is_current { "date" }}
  >
    <small>{locale.date(day.date, :short_weekday)}</small>
    <b>"{day.date.day}"</b>
    <small class="state {day.stage.map(tone) else "muted"}">
      match day.stage {
        none => <Icon name={icons.minus}/>
        some(:waiting) => <Icon name={icons.clock}/>
        some(:returned) => <Icon name={icons.circle_alert}/>
        some(:accepted) => <Icon name={icons.circle_check}/>
      }
      <span class="wide-only">{@state}</span>
    </small>
  </a>
}
