// A result to send to a friend. It names nobody, so they can still play the case.
import browser
import icons { Icon }
import widgets/toasts
import ./docket
import ./game
import ./phrases { case_name, effort }
import ./smell { Verdict }
import ./summary { summary_of }
import ./trial { Outcome }

pub view ShareButton(outcome: Outcome) {
  <button on.click={await copy_result(outcome)}>
    <Icon name={icons.share_2}/>"Challenge a friend"
  </button>
}

table emoji(verdict: Verdict) -> Str {
  :stinks => "🤢"
  :passes => "🌼"
}

fn copy_result(outcome: Outcome) {
  lines = [
    "The Deodorant Judge, {case_name(docket.case)}: {outcome.name} ({effort(summary_of(docket.file))})",
    game.sniffs.map(sniff => emoji(sniff.verdict)).join(""),
    "{window.origin}{window.location.pathname}{docket.link_to(docket.case)}",
  ]

  if await Clipboard.write(lines.join("\n")) {
    toasts.show("Your result and a link to this case are copied.", kind: :success)
  } else {
    toasts.show("This browser wouldn't copy it. Send the page's address instead.", kind: :error)
  }
}
