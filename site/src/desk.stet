// Where the player works: the volunteers, and the controls for testing or accusing them.
import widgets/tabs
import ./charge_bar { ChargeBar }
import ./docket
import ./game { Mode }
import ./lineup { Legend, Lineup }
import ./pencil { MarkLegend }
import ./sniff_bar { SniffBar }

pub view Desk() {
  <div class="desk">
    <div class="desk-top">
      <tabs.Tabs
        id="mode"
        aria-label="What to do"
        items={Mode.all}
        selected={game.mode}
        disabled={if game.is_nose_spent { [Int(Mode.testing)] } else { [] }}
        on.select={game.switch_to(value)}
      >
        view label(mode) { {mode.label} }
      </tabs.Tabs>
      if docket.court.is_aided { <Legend/> } else { <MarkLegend/> }
      <NoseMeter left={game.sniffs_left}/>
    </div>
    <tabs.Panel id="mode">
      <Lineup/>
      match game.mode {
        :testing => <SniffBar/>
        :accusing => <ChargeBar/>
      }
    </tabs.Panel>
  </div>
}

view NoseMeter(left: Int) {
  live limit = docket.court.sniff_limit

  <p class="nose-meter">
    <svg viewBox="0 0 {@limit * 12} 16" width={@limit * 12} aria-hidden="true">
      for index in 0..@limit {
        <path
          class.spent={index >= left}
          d="M{index * 12 + 8} 1q-1 5-6 9q-2 5 3 4q5 2 6-2q0-2-2-3z"
        />
      }
    </svg>
    <span class="sniffs-left">"{left.with_noun("sniff", "sniffs")} left"</span>
  </p>
}
