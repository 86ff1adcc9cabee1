// How the page shares out its height. The page has its layout's name as a class, and that's how
// every style sheet tells one court from another.
import ./courts { Court }

pub type Layout =
  // Up to twelve volunteers, with the notebook below the fold on a phone.
  | ordinary
  // Twenty volunteers, who take a third row on a phone.
  | crowded
  // The player does the deducing, and so needs the volunteers and the whole grid in view together.
  | unaided
  // The report has taken the desk's place.
  | closed

pub table layout_of(court: Court, is_closed: Bool) -> Layout {
  _                 | true  => :closed
  :small or :county | false => :ordinary
  :high             | false => :crowded
  :night            | false => :unaided
}
