// A log for a duck hatchery. The rules are in rules/, and each address has a file in screens/.
import calls { CallError }
import site
import widgets/dialog
import ./layout { Layout, NotFound }
import ./screens/calendar
import ./screens/flock_rates
import ./screens/settings
import ./screens/today
import ./screens/tray_detail
import ./screens/trays
import ./state

// A hatchery's shed may have no signal.
const config = site.Config { offline: site.Offline { files: ["egg.svg"] } }

// The log is never erased or restored without a yes.
claim before state.replace_log(_, _) { dialog.confirm returned true }

view UnknownAddress(_error: CallError) at else in Layout { <NotFound what="page"/> }
