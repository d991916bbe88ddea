// Stet looks for a file of this name, and proves the modules that it imports along with the
// package. Each of them states a rule that takes several calls, and so fits on no one function.

import ./laws/highlights
import ./laws/loading
import ./laws/round_trip
import ./paperdoll
