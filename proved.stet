// Lists the checks on the definitions. No code imports some of them, and this has them proved.
//
// If a definition were wrong in the same way as the code, the code would still be proved to match
// it. So each of these says in other words what harm must never happen.

import ./meaning/blanking_checks
import ./meaning/closing_checks
import ./meaning/deleting_checks
import ./meaning/matching_checks
import ./meaning/scanner_checks
import ./meaning/trimming_checks
