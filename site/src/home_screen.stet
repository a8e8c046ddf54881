// The first screen has a member's next table, their season so far, and the coming evenings.
import icons { Icon }
import ../../src/account
import ../../src/players
import ../../src/schedule
import ../../src/seasons
import ../../src/sheets
import ../../src/standings
import ./evening_dialogs { PostEveningDialog }
import ./evening_list { EveningList, day_name }
import ./home_cards { MySeasonCard, NextEveningCard }
import ./layout { Shell }

view HomeScreen() at "/" in Shell {
  live me = await Server.account.me()
  live coming = await Server.schedule.coming()
  live next = await Server.schedule.next()
  live seasons = await Server.seasons.choose(none)
  live my_season = await Server.standings.mine()
  var is_posting = false

  if @me.is_secretary { <NewcomersAlert/> }
  if @my_season is some(season) {
    <div class="home-cards"><NextEveningCard next={@next}/><MySeasonCard season={season}/></div>
  }
  if @me.is_secretary { <OutstandingSheets/> }
  <header>
    <h1>"Coming evenings"</h1>
    if @me.is_secretary and @seasons.chosen is not none {
      <button class="primary" on.click={@is_posting = true}>
        <Icon name={icons.plus}/>"Post an evening"
      </button>
    }
  </header>
  if not @coming.is_empty() {
    <EveningList evenings={@coming} label="Coming evenings"/>
  } else if @me.is_secretary and @seasons.chosen is none {
    <div class="empty">
      <p>"Start a season first, and then you can post its evenings."</p>
      <a class="button primary" href="/season">"Go to the season"</a>
    </div>
  } else {
    <p class="empty">"No evenings are coming up."</p>
  }
  if @is_posting {
    <PostEveningDialog latest={@coming.last()?.notice} on.close={@is_posting = false}/>
  }
}

view NewcomersAlert() {
  live roster = Server.players.roster()
  live count = @roster?.newcomers.size else 0

  if @count > 0 {
    <div class="alert warning">
      <a href="/players">
        "{@count.with_noun("newcomer is", "newcomers are")} waiting to be let in."
      </a>
    </div>
  }
}

view OutstandingSheets() {
  live outstanding = Server.sheets.outstanding()

  if @outstanding is some(evenings) and not evenings.is_empty() {
    <div class="card stack outstanding">
      <h2>"Score sheets to do"</h2>
      <ul class="list">
        for evening in evenings {
          <li>
            <div><a href="/evenings/{evening.evening_id}">{day_name(evening.date)}</a></div>
            if evening.handed_in > 0 {
              <span class="badge warning">"{evening.handed_in} to accept"</span>
            }
            if evening.missing > 0 { <span class="badge">"{evening.missing} missing"</span> }
          </li>
        }
      </ul>
    </div>
  }
}
