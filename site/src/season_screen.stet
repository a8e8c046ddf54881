// One season, with a way to the others.
import icons { Icon }
import locale
import widgets/menus
import ../../src/account
import ../../src/schedule
import ../../src/seasons { ListedSeason }
import ./evening_list { EveningList }
import ./layout { Shell }
import ./ranking_table { RankingTable }
import ./season_dialog { EditSeasonDialog, NewSeasonDialog }
import ./standings_table { StandingsTable }

view SeasonScreen(id: Text? = none) at "/season" in Shell {
  live me = await Server.account.me()
  live choice = await Server.seasons.choose(id)
  var is_adding = false
  var is_editing = false

  <title>"Season"</title>
  <header>
    if @choice.chosen is some(chosen) {
      <SeasonHeading listed={chosen}/>
    } else {
      <h1>"Season"</h1>
    }
    if @choice.all.size > 1 { <SeasonMenu all={@choice.all}/> }
    if @me.is_secretary {
      if @choice.chosen is not none {
        <button on.click={@is_editing = true}><Icon name={icons.pencil}/>"Edit season"</button>
      }
      <button class.primary={@choice.chosen is none} on.click={@is_adding = true}>
        <Icon name={icons.plus}/>
        "New season"
      </button>
    }
  </header>
  if @choice.chosen is some(chosen) {
    <h2>"Ranking"</h2>
    <RankingTable
      key={chosen.id}
      season_id={chosen.id}
      required={chosen.details.required_evenings}
    />
    <h2>"Progress"</h2>
    <StandingsTable
      season_id={chosen.id}
      required={chosen.details.required_evenings}
      is_player={@me.player_id is not none}
    />
    <PastEvenings season_id={chosen.id}/>
    if @is_editing {
      <EditSeasonDialog listed={chosen} on.close={@is_editing = false}/>
    }
  } else {
    <p class="empty">"No season has been set up yet."</p>
  }
  if @is_adding { <NewSeasonDialog on.close={@is_adding = false}/> }
}

view SeasonHeading(listed: ListedSeason) {
  live days = "{locale.date(listed.details.first_day)} to {locale.date(listed.details.last_day)}"
  live required = listed.details.required_evenings.with_noun("evening", "evenings")

  <hgroup><h1>{listed.details.name}</h1><p>"{@days} · {@required} required"</p></hgroup>
}

view SeasonMenu(all: List<ListedSeason>) {
  <menus.Menu>
    view label() { "All seasons" <Icon name={icons.chevron_down}/> }
    for listed in all {
      <menus.MenuLink href="/season?id={listed.id}">{listed.details.name}</menus.MenuLink>
    }
  </menus.Menu>
}

view PastEvenings(season_id: Text) {
  live past = Server.schedule.past(season_id)

  if @past is some(evenings) and not evenings.is_empty() {
    <h2>"Past evenings"</h2>
    <EveningList evenings={evenings} label="Past evenings"/>
  }
}
