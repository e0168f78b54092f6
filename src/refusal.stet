// Why a command whose options were sound gave no answer.
import io
import ./design { Rounds, max_rounds }
import ./method { Method }
import ./mistake { Mistake }
import ./panel { Booths, max_tasters }

pub type Refusal =
  | no_panel(Rounds)
  | no_full_sittings(Rounds, Booths)
  | no_rounds(tasters: Int)
  | unreadable_sheet(io.Error)
  | bad_sheet(Mistake, Method, Rounds)

pub fn Refusal.exit_code(self) -> u8 {
  if self is :bad_sheet(..) { 1 } else { 2 }
}

const how_to_loosen = "a larger --noticers, --false-alarm or --miss"

pub fn Refusal.message(self) -> Text {
  match self {
    :no_panel(rounds) => {
      problem = "no panel of up to {max_tasters(rounds)} meets both limits"
      if rounds == 1 {
        "{problem}, so try looser ones: {how_to_loosen}"
      } else {
        "{problem}, {advise("another number of --rounds")}"
      }
    }
    :no_full_sittings(rounds, booths) =>
      "no panel of up to {max_tasters(rounds)} fills sittings of {booths} and meets both limits, "
        + advise("another --booths")
    :no_rounds(tasters) =>
      "a panel of {tasters} can't meet both limits in up to {max_rounds} rounds, "
        + advise("more tasters")
    :unreadable_sheet(problem) => "{problem}"
    :bad_sheet(mistake, method, rounds) => mistake.message(method, rounds)
  }
}

fn advise(first_choice: Str) -> Text { "so try {first_choice}, or looser limits: {how_to_loosen}" }
