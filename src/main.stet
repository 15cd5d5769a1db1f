// standing --listen HOST:PORT --venues FILE [--data FOLDER]
//
// A UDP server that tells an arcade cabinet where a finished game stands.
import cli
import cores
import io
import net
import serving
import system
import tasks
import server/config
import server/mailbox
import server/rate
import server/saved_state
import ./admission
import ./backlog { Backlog }
import ./saver { Entries, Saved }
import ./server
import ./state { database }
import ./upgrade
import ./venues { Venues }

// Nothing is saved or answered except by these functions, whose claims say what and when.
claim never uses saved_state.Database.change except [
  saver.write_and_publish,
  upgrade.find_missing_bests,
]

claim never uses upgrade.find_missing_bests except [upgrade_data]
claim never uses Saved.publish except [saver.write_and_publish]
claim never uses saver.write_and_publish except [saver.run]
claim never uses Entries except [saver.run, saver.hand_over, Entries.close]
claim never uses saver.hand_over except [admission.admit]
claim never uses Backlog except [admission.admit]
claim never uses admission.admit except [server.answer_play]
claim never uses server.answer_play except [server.handle]
claim never uses Udp.reply except [server.handle]

// Nothing else spends from a venue's allowance for replies.
claim never uses rate.Rates except [server.pay_for_reply, admission.admit]
claim never uses server.pay_for_reply except [server.handle]

data Options is cli.Cli {
  listen: net.Address,  // where cabinets send their plays
  venues: cli.File,     // the file that has each venue's key
  data: cli.File?,      // the folder that holds the plays (data by default)
}

fn read_venues(file: cli.File) -> Venues {
  venues.parse(io.read_text(file.path())) catch e { fail config.exit_error(2, "{file}: {e}") }
}

// No request is read until this is done, or a player could be shown the wrong best.
fn upgrade_data() {
  upgrade.find_missing_bests() catch e {
    fail config.exit_error(1, "can't save the bests of the plays that are already saved: {e}")
  }
}

fn serve_until_stopped(address: net.Address, known_venues: Venues) {
  _serving = serving.begin()
  socket = net.listen_udp(address.host, address.port)
  port = LocalPort.of_socket(socket) else panic("an open UDP socket has a port")
  Console.line("listening on {address.line_with_port(port)}")
  was_told_to_stop = tasks.cancel_when(
    () => {
      server.serve(socket, known_venues)
      tasks.is_canceled()
    },
    () => { _ = Signal.wait_for_term() },
  )
  if not was_told_to_stop { fail config.exit_error(1, "the socket failed") }
}

// The exit code is 2 for a bad setting, 3 if the data is in use, 4 if it's damaged, and 1 for any
// other failure.
fn main() {
  claim before serve_until_stopped(_, _) { upgrade.find_missing_bests returned _ }
  claim before saver.Snapshot.new() { upgrade.find_missing_bests returned _ }

  system.private_file_modes()
  options = cli.read<Options>("standing")
  known_venues = read_venues(options.venues)
  data: Path = options.data?.path() else "data"
  with saved_state.Store = database.open_in(data, saved_state.Options {}) {
    upgrade_data()
    with Entries = mailbox.new(), Saved = saver.Snapshot.new() {
      cores.each(2, core => {
        if core == 0 {
          serve_until_stopped(options.listen, known_venues)
          Entries.close()
        } else {
          database.upkeep().run(saver.run)
        }
      })
    }
  }
}
