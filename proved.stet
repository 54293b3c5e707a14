// Has the laws proved with the package. They're the claims about defaults, the lookup or several
// calls, and each file in laws/ has those for one subject. The package's users can't import them.

must be proved

import ./axles
import ./laws/any_input
import ./laws/classes
import ./laws/flags
import ./laws/lookup
import ./laws/metres
import ./laws/plates
