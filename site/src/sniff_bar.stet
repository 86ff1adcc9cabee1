// The controls for a sniff, and a forecast of what it would settle.
import icons { Icon }
import ./docket
import ./game
import ./notebook { Notebook }
import ./smell { Group }

pub view SniffBar() {
  <div class="action-bar">
    if game.notebook is some(notebook) { <Forecast notebook={notebook}/> }
    <button disabled={not game.can_sniff} on.click={game.fill_booth(Group())}>
      "Empty the booth"
    </button>
    if docket.court.is_aided {
      <button
        data-tip="She picks a good group, using only your notebook"
        disabled={not game.can_ask_clerk}
        on.click={game.ask_clerk()}
      >
        <Icon name={icons.lightbulb}/>
        "Ask the clerk ({docket.file.hints_left()})"
      </button>
    }
    <button
      id="main-action"
      class="main-action"
      disabled={not game.can_sniff}
      on.click={game.sniff()}
    >
      "Sniff"
    </button>
  </div>
}

view Forecast(notebook: Notebook) {
  live forecast = notebook.forecast(game.booth)

  <div class="forecast">
    if game.booth.is_empty() {
      <p>"The best groups are as likely to stink as to pass."</p>
    } else if @forecast.if_stinks == 0 or @forecast.if_passes == 0 {
      <p class="wasted">
        "This group is sure to {if @forecast.if_stinks == 0 { "pass" } else { "stink" }}. You'd learn nothing."
      </p>
    } else {
      <p class="branches">
        <span class="stinks"><b>{@forecast.if_stinks.with_commas()}</b>" left if it stinks"</span>
        <span class="passes"><b>{@forecast.if_passes.with_commas()}</b>" if it passes"</span>
      </p>
      <div class="balance" aria-hidden="true">
        <div class="stinks" style.flex-grow={@forecast.if_stinks}></div>
        <div class="passes" style.flex-grow={@forecast.if_passes}></div>
      </div>
    }
  </div>
}
