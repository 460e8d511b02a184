// Says what clearing up after an account would do, and asks for the reason.
import calls
import widgets/toasts
import ../../src/clearing { Leftovers }
import ./reason_dialog { ReasonDialog }

// `leftovers` doesn't change while this is open, and the server refuses it if it's out of date.
pub view ClearingDialog(email: Str, leftovers: Leftovers, on.close) {
  live decision = calls.deciding_on(leftovers)
  live reports = leftovers.report_count.with_noun("report", "reports")
  live scans = leftovers.scan_count.with_noun("scan", "scans")

  <ReasonDialog
    title="Clear up after {email}?"
    hint="{@reports} will be declined with your reason, and {@scans} removed. Accepted reports keep their credit and their scans. This can't be undone."
    verb="Clear up"
    on.close={on.close()}
    on.submit={
      await Server.clearing.clear_up(@decision.seen, form)
      toasts.show("The account has been cleared up.", kind: :success)
      await on.close()
    }
  />
}
