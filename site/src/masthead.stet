// The title, and the buttons that are always there.
import icons { Icon }
import ./case_list { CaseList }
import ./court_list { CourtList }
import ./docket
import ./help { Help }
import ./sound

pub view Masthead() {
  var shows_courts = false
  var shows_help = false
  var shows_files = false

  <header class="masthead">
    <h1>"The Deodorant Judge"</h1>
    <div class="sitting">
      <button
        class="ghost court-name"
        aria-label="{docket.court.title}. Choose another court"
        data-tip="Choose another court"
        on.click={@shows_courts = true}
      >
        {docket.court.title}<Icon name={icons.chevron_down}/>
      </button>
      <p class="case-number">"Case {docket.case.number}"</p>
    </div>
    <nav>
      <button class="ghost" on.click={@shows_help = true}>
        <Icon name={icons.book_open}/><span>"How to play"</span>
      </button>
      <button class="ghost" on.click={@shows_files = true}>
        <Icon name={icons.folder_open}/><span>"Case files"</span>
      </button>
      <button class="ghost" on.click={sound.toggle()}>
        <Icon name={if sound.is_on { icons.volume_2 } else { icons.volume_x }}/>
        <span>
          if sound.is_on { "Mute" } else { "Unmute" }
        </span>
      </button>
    </nav>
  </header>
  if @shows_courts { <CourtList on.close={@shows_courts = false}/> }
  if @shows_help {
    <Help court={docket.court} on.close={@shows_help = false}/>
  }
  if @shows_files { <CaseList on.close={@shows_files = false}/> }
}
