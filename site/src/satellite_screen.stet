// One satellite, as its team or a broker sees it.
import locale
import widgets/tabs
import ../../share/budget { Budget }
import ../../share/units { kilograms }
import ../../src/history
import ../../src/parts
import ../../src/satellites
import ../../src/teams
import ./booking_card { BookingCard }
import ./delete_button { DeleteButton }
import ./history_panel { HistoryPanel }
import ./layout { Shell }
import ./mass_bar { MassBar, MassLegend, VerdictBadge }
import ./move_button { MoveButton }
import ./parts_panel { PartsPanel }
import ./satellite_menu { SatelliteMenu }
import ./team_panel { TeamPanel }
import ./trend_panel { TrendPanel }
import ./weigh_next { WeighNext }

table Tab | label: Str {
  parts   | "Parts"
  trend   | "Trend"
  history | "History"
  team    | "Team"
}

view SatelliteScreen(id: Text, edit tab: Tab = :parts) at "/satellites/{id}" in Shell {
  live satellite = await Server.satellites.summary(id)
  live lines = await Server.parts.list(id)
  live past = await Server.history.of_satellite(id)
  live team = await Server.teams.of_satellite(id)
  live launch = @satellite.launch

  <title>{@satellite.details.name}</title>
  <header>
    <hgroup>
      <h1>{@satellite.details.name}</h1>
      <p>
        "{@satellite.details.customer} · "
        if @satellite.is_on_team {
          "{@launch.name}"
        } else {
          <a href="/launches/{@launch.id}">{@launch.name}</a>
        }
        " on {@launch.rocket} · {locale.date(@launch.date)}"
      </p>
    </hgroup>
    if @satellite.is_on_team {
      <SatelliteMenu satellite={@satellite} has_had_booking={@past.has_had_booking}/>
    } else {
      <MoveButton satellite={@satellite} lines={@lines}/>
      <DeleteButton satellite={@satellite} past={@past}/>
    }
  </header>
  <BudgetCard budget={@satellite.budget}/>
  <div class="tiles">
    <WeighNext
      id={id}
      lines={@lines}
      growth={@launch.growth}
      totals={@satellite.budget}
      may_change={@satellite.is_on_team}
    />
    <BookingCard satellite={@satellite} past={@past}/>
  </div>
  <tabs.Tabs
    id="details"
    aria-label="Details"
    items={Tab.all}
    selected={@tab}
    on.select={@tab = value}
  >
    view label(item) { "{item.label}" }
  </tabs.Tabs>
  <tabs.Panel id="details" class="stack">
    match @tab {
      :parts => <PartsPanel
        id={id}
        lines={@lines}
        growth={@launch.growth}
        totals={@satellite.budget}
        may_change={@satellite.is_on_team}
      />
      :trend => <TrendPanel id={id} booked={@satellite.booking.booked}/>
      :history => <HistoryPanel past={@past}/>
      :team => <TeamPanel
        id={id}
        satellite_name={@satellite.details.name}
        team={@team}
        may_change={not @satellite.is_on_team}
      />
    }
  </tabs.Panel>
}

view BudgetCard(budget: Budget) {
  <div class="card stack budget">
    <div class="row">
      <h2>{headline(budget)}</h2>
      <span class="end"><VerdictBadge verdict={budget.verdict()}/></span>
    </div>
    <dl class="stats">
      <div><dt>"Parts as listed"</dt><dd>{kilograms(budget.listed())}</dd></div>
      <div><dt>"Growth allowance"</dt><dd>{kilograms(budget.allowance())}</dd></div>
      <div><dt>"Likely final mass"</dt><dd>{kilograms(budget.likely)}</dd></div>
      <div><dt>"Booked"</dt><dd>{kilograms(budget.booked)}</dd></div>
    </dl>
    <MassBar budget={budget}/>
    <MassLegend budget={budget}/>
  </div>
}

fn headline(budget: Budget) -> Text {
  margin = kilograms(budget.spare().abs())
  match budget.verdict() {
    :within if budget.spare() == 0 => "Likely to fit, with nothing to spare"
    :within => "Likely to fit, with {margin} to spare"
    :likely_over => "Likely to be {margin} over the booking"
    :already_over => "Over the booking even without allowance, and likely to be {margin} over"
    :no_parts => "There are no parts to add up yet"
    :no_booking => "No mass is booked"
  }
}
