// Why a lane has stopped. These are only announced, and never affect the game.
import random
import ./game { closing_time }

// `reason` finishes the sentence "Lane 2 is paused ...". `entry` is for the receipt.
pub table Stoppage | reason: Str                                         | entry: Str {
  coupon           | "for a coupon from a previous government"           | "COUPON, PREV. GOVT"
  root             | "for an unidentifiable root"                        | "ROOT, UNIDENTIFIED"
  check            | "while a check is written out in full"              | "CHECK, LONGHAND"
  pennies          | "for exact change, which is in the car"             | "CHANGE, EXACT"
  melon            | "while a melon is asked for identification"         | "MELON, NO ID"
  roll             | "to feed the receipt printer"                       | "PRINTER, FED"
  school           | "because the cashier went to school with someone"   | "REUNION, SMALL"
  egg              | "while the eggs are checked individually"           | "EGGS, AUDITED"
  barcode          | "for a barcode that was drawn from memory"          | "BARCODE, FREEHAND"
  loyalty          | "for a loyalty card whose loyalty is in doubt"      | "LOYALTY, DOUBTED"
  trainee          | "while the trainee trains a newer trainee"          | "TRAINEE, NESTED"
  divider          | "over the position of the divider"                  | "BORDER DISPUTE"
  bagging          | "for an expected item in the bagging area"          | "ITEM, EXPECTED"
  grapes           | "to establish how many grapes there were at first"  | "GRAPES, FORMER"
  ham              | "for the return of a ham bought elsewhere"          | "HAM, FOREIGN"
  update           | "while the register installs an update. 1 of 212"   | "UPDATE 1 OF 212"
  key              | "for the key. Denise has the key. Denise has moved" | "DENISE"
  lobster          | "until the lobster is located"                      | "LOBSTER, AT LARGE"
  price            | "for a price check that left here in March"         | "CHECKER, MISSING"
  bag              | "while a bag is opened from the wrong end"          | "BAG, WRONG END"
  survey           | "for a short survey about waiting times"            | "SURVEY, SHORT"
  belt             | "because the belt is going the other way"           | "BELT, RETROGRADE"
  pin              | "while a PIN is narrowed down"                      | "PIN, APPROXIMATE"
  photos           | "for photographs of a grandchild"                   | "GRANDCHILD X 41"
  scale            | "while the scale is weighed"                        | "SCALE, WEIGHED"
  yogurt           | "because a yogurt has expired in the meantime"      | "YOGURT, LATE"
  scone            | "to decide whether a scone is a bread"              | "SCONE, STATUS OF"
  bird             | "for a bird"                                        | "BIRD"
  anniversary      | "to mark ten years since it was last this slow"     | "COMMEMORATION"
  apology          | "so that we can apologize for the delay"            | "APOLOGY FOR DELAY"
}

// One for each minute of the evening, with no repeats.
pub type Schedule = List<Stoppage> where it.size >= closing_time

pub fn schedule(edit rng: random.Rng) -> Schedule {
  var stoppages = copy Stoppage.all[..]
  rng.shuffle(edit stoppages)
  stoppages
}
