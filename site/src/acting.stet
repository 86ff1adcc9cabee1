// How the judge acts and what he says. It depends only on what the player already knows, so no
// wince gives away how many stinkers there are, or whether the cologne was there.
import ./courts { Court }
import ./notebook { Sniff }
import ./phrases { spelled }
import ./smell { Verdict }
import ./trial { Outcome }

pub type Mood =
  | waiting
  | sniffing
  | relieved
  | wincing
  | gagging
  | fainting
  | spent
  | delighted
  | doubtful

// The headline is in plain words, and the remark is the judge's own.
pub data Act { mood: Mood, headline: Text, remark: Text }

const winces: List<Mood> = [:wincing, :gagging, :fainting]

const complaints: List<Text> = [
  "Objection! My eyes are watering.",
  "Onions. Old ones. Kept in a gym bag.",
  "Tell my family that I served with honor.",
  "That is contempt of nostril.",
  "I can taste it. Why can I taste it?",
  "The court will take a short lie-down.",
  "Forty years on the bench, for this.",
  "Strike that from the record, and from my memory.",
  "I see a bright light. It smells of cabbage.",
  "The wallpaper is coming off.",
  "Bailiff, open a window. Open the wall.",
  "Bury me upwind.",
]

const compliments: List<Text> = [
  "Either they are all fresh, or the cologne is covering for someone.",
  "A spring meadow. Or a very good lawyer.",
  "Nothing to declare. Which is just what the cologne would want.",
  "Clean laundry, as far as this nose can tell.",
  "Delightful. Suspiciously so, perhaps.",
  "I could stay here all afternoon.",
]

pub const inhaling = Act { mood: :sniffing, headline: "Arms up!", remark: "Snnnnnnnnnfff…" }

// The reaction to the latest of these sniffs, which changes each time that a verdict is repeated.
pub fn reacting_to(verdict: Verdict, sniffs: [Sniff]) -> Act {
  repeats = max(sniffs.count(sniff => sniff.verdict == verdict) - 1, 0)
  match verdict {
    :stinks => Act {
      mood: winces[repeats % winces.size],
      headline: "It stinks!",
      remark: complaints[repeats % complaints.size],
    }
    :passes => Act {
      mood: :relieved,
      headline: "It passes.",
      remark: compliments[repeats % compliments.size],
    }
  }
}

// When a sniff ends the testing, the judge says so in place of his joke.
pub fn settling(reaction: Act) -> Act {
  Act { ..reaction, remark: "And that settles it! One explanation is left. Name the culprits." }
}

// To speak of guessing in an unaided court would say that there's no proof.
pub fn giving_out(court: Court, reaction: Act) -> Act {
  advice = if court.is_aided { "You will have to guess the rest." } else { "Name the culprits." }
  Act { ..reaction, remark: "And that was my last sniff. {advice}" }
}

pub fn between_sniffs(court: Court, sniffs: [Sniff]) -> Act {
  if sniffs.is_empty() {
    return Act {
      mood: :waiting,
      headline: "Name all three.",
      remark: "Two of the {spelled(court.headcount)} stink. A third wears a cologne so strong that any group they join passes my sniff.",
    }
  }

  Act { mood: :waiting, headline: "Next group.", remark: "The nose is ready when you are." }
}

pub fn awaiting_names(is_nose_spent: Bool) -> Act {
  if is_nose_spent {
    return Act {
      mood: :spent,
      headline: "By dose is fidished.",
      remark: "That was the last sniff. Name two stinkers and the cologne wearer.",
    }
  }

  Act {
    mood: :doubtful,
    headline: "Whom do you accuse?",
    remark: "Name two stinkers and the cologne wearer. All three must be right.",
  }
}

pub table announcing(outcome: Outcome) -> Act {
  :proved => Act { mood: :delighted, headline: "Guilty, and proved!", remark: "I sentence all three to a long, hot shower." }
  :lucky  => Act { mood: :doubtful, headline: "Guilty, as it happens.", remark: "But I know a guess when I smell one." }
  :wrong  => Act { mood: :wincing, headline: "Mistrial!", remark: "Something stinks, and it is your accusation." }
}
