// The producer's limit on one kind of error, from the command line to the claims.
import ./percent { Percent, all_units }

pub type Risk = RiskAsRead where it.units < all_units, "must be below 100%"

// This has the same values as a Percent. It's only here to read them with a refusal that gives a
// risk's range, since a Percent's own would say that 100% will do.
pub type RiskAsRead = Percent where true

pub RiskAsRead is Shown, FromText {
  misfit = "must be above 0% and below 100%, written as 2.5% or 0.025, to at most 14 places"

  fn text(self) -> Text { "{Percent { units: @units }}" }

  fn read(text: Str) -> RiskAsRead? { Percent.read(text) }
}
