// The ledger of earlier days, a month at a time.
import icons { Icon }
import locale
import time
import ../../src/roster
import ./layout { Shell }
import ./ledger { Ledger }

view PastScreen(month: time.YearMonth? = none) at "/past" in Shell {
  live page = await Server.roster.past(month)

  <title>"Past openings"</title>
  <header>
    <hgroup>
      <h1>"Past openings"</h1>
      <p>{month_label(@page.month)}</p>
    </hgroup>
    if @page.earlier is some(earlier) {
      <a class="button" href="/past?month={earlier}">
        <Icon name={icons.chevron_left}/>{month_label(earlier)}
      </a>
    }
    if @page.later is some(later) {
      <a class="button" href="/past?month={later}">
        {month_label(later)}<Icon name={icons.chevron_right}/>
      </a>
    }
  </header>
  <Ledger trips={@page.trips} empty="This month has no past openings."/>
}

fn month_label(month: time.YearMonth) -> Text { locale.date(month.first_day(), :month_and_year) }
