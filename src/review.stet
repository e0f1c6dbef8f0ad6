// The list of undated samples and the cross-check, each in a part of its own. They use nothing of
// each other's, and are one module only because their calls' addresses begin with its name.
part undated
part checks

import fields
import server/backend { Now, User }
import ../share/cross_check { CrossCheck, cross_check }
import ../share/matching { Fit }
import ../share/rings { Rings }
import ../share/strength { Strength }
import ../share/verdict { Verdict, firm_position, strongest, verdict }
import ../share/years { Year, year_of }
import ./matches { FirmMatch }
import ./offers {
  Trial, firm_position_is_true, match_with_others, strongest_is_true, verdict_is_true,
}
import ./records { Sample }
import ./roles { Role }
import ./state { State, colleague }
