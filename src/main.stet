// A store of single-use voucher files. NOTES.md lists the rules that must always hold.

import cores
import settings
import system
import server/attachments
import server/config
import server/http
import server/saved_state
import ./access { AgencyTokens }
import ./downloads
import ./keys
import ./prizes
import ./quotas { Quotas }
import ./reconciliation
import ./state { database }
import ./timing { Timing }
import ./uploads
import ./value_limit { Overlooked }
import ./withdrawals

// The claim on `download` says when a voucher is sent, so nothing else may send one.
claim never uses attachments.send except [downloads.download]
claim never uses attachments.show

// Only these two read a stored voucher's name or file, and each has a claim about whose.
claim never uses state.Voucher.open except [downloads.download, reconciliation.report_for]

// These confirm a guess at a voucher's bytes, which an upload can't avoid.
claim never uses state.State.original_of except [uploads.receive]
claim never uses state.State.has_own_copy except [uploads.receive]

fn add_routes(edit router: http.Router<Text>) {
  keys.add_routes(edit router)
  uploads.add_routes(edit router)
  withdrawals.add_routes(edit router)
  prizes.add_routes(edit router)
  downloads.add_routes(edit router)
  reconciliation.add_routes(edit router)
  router.health("/healthz", () => true)
}

fn main() { serve(quotas.usual_limits) }

// Tests pass a quota that's small enough to use up.
pub fn serve(quota: attachments.Options) {
  system.private_file_modes()  // so that this machine's other users can't read the vouchers
  host = settings.host("HOST") else "127.0.0.1"
  port = settings.port("PORT") else 8080
  tokens = AgencyTokens.from_settings()
  timing = Timing.from_settings()
  http_config = http.Config { max_body: 65_536, logged_params: ["id", "name"] }

  // Check the settings first, since opening the data may upgrade it, and that can't be undone.
  http_config.validate(host)
  store_options = saved_state.Options { files: quota }
  with saved_state.Store = database.open(store_options), settings.Given = settings.give(timing) {
    sponsor_quotas = Quotas(quota, database.state())
    overlooked = Overlooked(database.state(), Clock.now())
    with settings.Given = settings.give(sponsor_quotas),
        settings.Given = settings.give(overlooked) {
      cores.each(config.core_count(port), _ => {
        http.serve(
          host,
          port,
          http_config,
          request => access.sign_in(tokens, request),
          http.coded_errors,
          add_routes,
          store: database.upkeep(),
        )
      })
    }
  }
}
